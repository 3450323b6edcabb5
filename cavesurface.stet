// Labels each patch of a cave survey as wall, ridge or rubble, from the spread of its points.

pub module

must not panic

import ./core/covariance { Patches, covariances }
import ./core/jacobi { lanes }
import ./core/labels { label_fits }

pub type Point = covariance.Point
pub type Label = labels.Label
pub type Reason = labels.Reason
pub type Eigenvalues = labels.Eigenvalues
pub type Surface = labels.Surface

// A patch needs this many points. Three always lie in a plane, so even rubble would look flat.
export const min_points = 4

// The patches' sizes don't add up to the number of points.
pub type SizeMismatch = points_missing | points_left_over

SizeMismatch is Shown {
  fn text(self) -> LogLine {
    match self {
      :points_missing => "the patches' sizes add up to more than the number of points"
      :points_left_over => "the patches' sizes add up to less than the number of points"
    }
  }
}

// Returns a label and three eigenvalues for each patch, in order. `points` holds the patches one
// after another, and `sizes` says how many points each of them has.
export fn label_patches(points: [Point], sizes: [Size]) -> List<Surface> fails SizeMismatch {
  // Only sizes that don't add up are refused, and otherwise each patch gets one answer.
  claim fails == (sizes.sum() != points.size)
  claim if succeeds { result.size == sizes.size }
  claim if succeeds {
    every i in 0..sizes.size { answer_fits(result[i], sizes[i]) }
  }

  claim terminates

  bounds = patch_bounds(sizes, points.size)
  var surfaces = List.filled(sizes.size, Surface.undecidable(:too_few_points))
  surfaces.parallel_chunks(lanes, (first, edit batch) => {
    label_batch(points, bounds[first..first + batch.size + 1], edit batch)
  })

  surfaces
}

// Returns where each patch starts, and then where the last one ends.
fn patch_bounds(sizes: [Size], point_count: Size) -> List<Size> fails SizeMismatch {
  claim fails == (sizes.sum() != point_count)
  claim if succeeds { result.size == sizes.size + 1 }
  claim if succeeds {
    every i in 0..sizes.size { result[i] + sizes[i] == result[i + 1] <= point_count }
  }

  var bounds = List<Size>.filled(sizes.size + 1, 0), end: Size = 0
  for i, size in sizes {
    invariant bounds[i] == end == sizes[..i].sum() and end <= point_count

    if size > point_count - end { fail :points_missing }
    end += size
    bounds[i + 1] = end
  }

  if end < point_count { fail :points_left_over }
  bounds
}

// Labels as many patches as there are lanes, or fewer.
simd fn label_batch(points: [Point], bounds: [Size], edit surfaces: [Surface]) {
  require surfaces.size <= lanes, bounds.size == surfaces.size + 1
  proved require every i in 0..surfaces.size { bounds[i] <= bounds[i + 1] <= points.size }

  tested claim every i in 0..surfaces.size { answer_fits(surfaces[i], bounds[i + 1] - bounds[i]) }

  var patches = Patches { count: surfaces.size }
  for lane in 0..surfaces.size {
    (patches.starts[lane], patches.ends[lane]) = (bounds[lane], bounds[lane + 1])
  }

  matrices = covariances(points, patches)
  values = matrices.eigenvalues()
  for lane in 0..surfaces.size {
    patch = points[bounds[lane]..bounds[lane + 1]]
    surfaces[lane] = if patch.size < min_points {
      Surface.undecidable(:too_few_points)
    } else if not matrices.is_in_range(lane) {
      Surface.undecidable(diagnose(patch))
    } else {
      Surface.of(values[0][lane], values[1][lane], values[2][lane])
    }
  }
}

// Says why a patch's covariance matrix can't be used.
fn diagnose(patch: [Point]) -> Reason {
  require patch.size > 0

  claim result is not :too_few_points

  if not patch.all(point => point.x.is_finite() and point.y.is_finite() and point.z.is_finite()) {
    :not_finite
  } else if patch.all(point => point == patch[0]) {
    :no_spread
  } else {
    :out_of_range
  }
}

// A patch is said to have too few points exactly when it has three or fewer. An answer is either
// undecidable, with zeros for its eigenvalues, or has the label that its eigenvalues call for.
// Those are in order, and none is negative or NaN.
spec fn answer_fits(surface: Surface, size: Int) -> Bool {
  values = surface.eigenvalues
  (surface.label is :undecidable(:too_few_points)) == (size <= 3)
    and if surface.label is :undecidable(_) {
      values == Eigenvalues { largest: 0.0, middle: 0.0, smallest: 0.0 }
    } else {
      label_fits(surface) and values.largest >= values.middle >= values.smallest >= 0.0
    }
}
