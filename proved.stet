// Rules that compare one call of the package with another.

import ./cavesurface { Point, describe_patches, label_patches }

// Both calls give a patch the same label and eigenvalues, to the last bit, whatever the stations.
pub proof fn both_calls_agree(points: [Point], sizes: [Size], stations: [Point], i: Size) {
  require i < sizes.size, sizes.sum() == points.size, stations.size == sizes.size

  spec described = describe_patches(points, sizes, stations)[i]
  spec labeled = label_patches(points, sizes)[i]

  claim described.label == labeled.label and identical(described.eigenvalues, labeled.eigenvalues)
}

// A piece of a survey, from patch `first` up to `end`, gets the labels and eigenvalues that it has
// in the whole, to the last bit. A piece can be one patch, so its neighbors make no difference.
pub proof fn pieces_are_labeled_alike(
  points: [Point],
  sizes: [Size],
  first: Size,
  end: Size,
  i: Size,
) {
  require first <= i < end <= sizes.size, sizes.sum() == points.size

  spec piece = points[sizes[..first].sum()..sizes[..end].sum()]

  claim identical(
    label_patches(points, sizes)[i],
    label_patches(piece, sizes[first..end])[i - first],
  )
}

// A piece gets the same descriptions too, so other patches' stations make no difference either.
pub proof fn pieces_are_described_alike(
  points: [Point],
  sizes: [Size],
  stations: [Point],
  first: Size,
  end: Size,
  i: Size,
) {
  require first <= i < end <= sizes.size, sizes.sum() == points.size, stations.size == sizes.size

  spec piece = points[sizes[..first].sum()..sizes[..end].sum()]

  claim identical(
    describe_patches(points, sizes, stations)[i],
    describe_patches(piece, sizes[first..end], stations[first..end])[i - first],
  )
}
