// Rules that compare one call of the package with another.

import ./cavesurface { Point, label_patches }

// A patch gets the same answer, to the last bit, in any survey as it does alone.
pub proof fn neighbors_are_ignored(points: [Point], sizes: [Size], i: Size) {
  require i < sizes.size, sizes.sum() == points.size

  spec patch = points[sizes[..i].sum()..sizes[..i + 1].sum()]

  claim identical(label_patches(points, sizes)[i], label_patches(patch, [sizes[i]])[0])
}
