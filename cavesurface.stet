// Labels each patch of a cave survey as wall, ridge or rubble, from the spread of its points.

pub module

import hint
import ./core/covariance { covariance }
import ./core/jacobi { Batch, lanes }
import ./core/labels

pub type Point = covariance.Point
pub type Label = labels.Label
pub type Reason = labels.Reason
pub type Eigenvalues = labels.Eigenvalues
pub type Surface = labels.Surface

// A patch needs this many points. Three always lie in a plane, so even rubble would look flat.
export const min_points = 4

// The patches' sizes don't add up to the number of points.
pub type SizeMismatch = points_missing | points_left_over

SizeMismatch is Shown {
  fn text(self) -> LogLine {
    match self {
      :points_missing => "the patches' sizes add up to more than the number of points"
      :points_left_over => "the patches' sizes add up to less than the number of points"
    }
  }
}

// Returns a label and three eigenvalues for each patch, in order. `points` holds the patches one
// after another, and `sizes` says how many points each of them has.
export fn label_patches(points: [Point], sizes: [Size]) -> List<Surface> fails SizeMismatch {
  bounds = patch_bounds(sizes, points.size)
  var surfaces = List.filled(sizes.size, Surface.undecidable(:too_few_points))
  surfaces.parallel_chunks(lanes, (first, edit batch) => {
    label_batch(points, bounds[first..first + batch.size + 1], edit batch)
  })

  surfaces
}

// Returns where each patch starts, and then where the last one ends.
fn patch_bounds(sizes: [Size], point_count: Size) -> List<Size> fails SizeMismatch {
  var bounds = List<Size>.filled(sizes.size + 1, 0), end: Size = 0
  for i, size in sizes {
    if size > point_count - end { fail :points_missing }
    end += size
    bounds[i + 1] = end
  }

  if end < point_count { fail :points_left_over }
  bounds
}

// How far ahead of the patch in hand its points are fetched from memory.
const points_ahead = 200

// Labels as many patches as there are lanes, or fewer. An undecidable patch leaves its lane empty.
simd fn label_batch(points: [Point], bounds: [Size], edit surfaces: [Surface]) {
  require surfaces.size <= lanes, bounds.size == surfaces.size + 1

  var batch = Batch.new(), reasons: [Reason?; lanes] = [none; lanes]
  for lane in 0..surfaces.size {
    patch = points[bounds[lane]..bounds[lane + 1]]
    if patch.size < min_points {
      reasons[lane] = :too_few_points
      continue
    }

    // Reading the points is most of the work, so ask for later ones now. Two fit in a cache line.
    for i in bounds[lane]..bounds[lane + 1] by 2 { points.prefetch(i + points_ahead) }

    matrix = covariance(patch)
    if matrix.is_in_range() { batch.set(lane, matrix) } else { reasons[lane] = diagnose(patch) }
  }

  values = batch.eigenvalues()
  for lane in 0..surfaces.size {
    surfaces[lane] = if reasons[lane] is some(reason) {
      Surface.undecidable(reason)
    } else {
      Surface.of(values[0][lane], values[1][lane], values[2][lane])
    }
  }
}

// Says why a patch's covariance matrix can't be used.
fn diagnose(patch: [Point]) -> Reason {
  require patch.size > 0

  hint.no_inline()
  if not patch.all(point => point.x.is_finite() and point.y.is_finite() and point.z.is_finite()) {
    :not_finite
  } else if patch.all(point => point == patch[0]) {
    :no_spread
  } else {
    :out_of_range
  }
}
