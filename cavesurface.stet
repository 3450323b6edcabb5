// Labels each patch of a cave survey as wall, ridge or rubble, from the spread of its points.

pub module

must not panic

import parallel
import ./core/plan
import ./core/covariance { Patches, covariances }
import ./core/jacobi { Solver, lanes }
import ./core/labels { label_fits }

pub type SizeMismatch = plan.SizeMismatch
pub type Point = covariance.Point
pub type Label = labels.Label
pub type Reason = labels.Reason
pub type Eigenvalues = labels.Eigenvalues
pub type Surface = labels.Surface

// A patch needs this many points. Three always lie in a plane, so even rubble would look flat.
export const min_points = 4

// Holds an answer's place until it's known. All its bytes are zero, so a list of these is made by
// clearing memory, which every core helps with.
const blank = Surface {
  label: :wall,
  eigenvalues: Eigenvalues { largest: 0.0, middle: 0.0, smallest: 0.0 },
}

// Returns a label and three eigenvalues for each patch, in order. `points` holds the patches one
// after another, and `sizes` says how many points each of them has.
export fn label_patches(points: [Point], sizes: [Size]) -> List<Surface> fails SizeMismatch {
  // Only sizes that don't add up are refused, and otherwise each patch gets one answer.
  tested claim fails == (sizes.sum() != points.size)
  tested claim if succeeds { result.size == sizes.size }
  tested claim if succeeds {
    every i in 0..sizes.size { answer_fits(result[i], sizes[i]) }
  }

  claim terminates

  jobs = plan.jobs(sizes, points.size, plan.job_points(points.size))
  var surfaces = List.filled(sizes.size, blank)
  parallel.parts(edit surfaces, jobs.first_patches, (job, edit part) => {
    first = jobs.first_patches[job]
    label_job(points, jobs.first_points[job], sizes[first..first + part.size], edit part)
  })

  surfaces
}

// Labels patches that follow one another, the first of which begins at the point `start`.
simd fn label_job(points: [Point], start: Size, sizes: [Size], edit surfaces: [Surface]) {
  require sizes.size == surfaces.size

  var patches = Patches.of(start, sizes.first_items(lanes))
  var solver = Solver(covariances(points, patches, _ => {})), done: Size = 0
  while done + lanes < sizes.size {
    // One batch is rotated while the next is added up, so that memory is being read all the time.
    next = Patches.of(patches.ends[lanes - 1], sizes[done + lanes..].first_items(lanes))
    matrices = covariances(points, next, lane => {
      if lane % 2 == 0 { solver.advance() }
    })

    answer(points, patches, solver, edit surfaces[done..])
    (patches, solver) = (next, Solver(matrices))
    done += lanes
  }

  answer(points, patches, solver, edit surfaces[done..])
}

// Writes a batch's answers at the start of `surfaces`.
inline fn answer(points: [Point], patches: Patches, solver: Solver, edit surfaces: [Surface]) {
  require patches.count <= surfaces.size

  values = solver.eigenvalues()
  for lane in 0..patches.count {
    (start, end) = (patches.starts[lane], patches.ends[lane])
    surfaces[lane] = if end - start < min_points {
      Surface.undecidable(:too_few_points)
    } else if not solver.is_in_range(lane) {
      Surface.undecidable(diagnose(points[start..end]))
    } else {
      Surface.of(values[0][lane], values[1][lane], values[2][lane])
    }
  }
}

// Says why a patch's covariance matrix can't be used.
fn diagnose(patch: [Point]) -> Reason {
  require patch.size > 0

  claim result is not :too_few_points

  if not patch.all(point => point.x.is_finite() and point.y.is_finite() and point.z.is_finite()) {
    :not_finite
  } else if patch.all(point => point == patch[0]) {
    :no_spread
  } else {
    :out_of_range
  }
}

// A patch is said to have too few points exactly when it has three or fewer. An answer is either
// undecidable, with zeros for its eigenvalues, or has the label that its eigenvalues call for.
// Those are in order, and none is negative or NaN.
spec fn answer_fits(surface: Surface, size: Int) -> Bool {
  values = surface.eigenvalues
  (surface.label is :undecidable(:too_few_points)) == (size <= 3)
    and if surface.label is :undecidable(_) {
      values == Eigenvalues { largest: 0.0, middle: 0.0, smallest: 0.0 }
    } else {
      label_fits(surface) and values.largest >= values.middle >= values.smallest >= 0.0
    }
}
