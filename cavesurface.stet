// Labels each patch of a cave survey as wall, ridge or rubble, from the spread of its points, and
// says where it lies and which way it faces.

pub module

must not panic

import parallel
import ./core/axes
import ./core/covariance { Patches, Totals, covariances, matrix_of }
import ./core/descriptions
import ./core/jacobi { Solver, lanes }
import ./core/labels { label_fits }
import ./core/plan { Plan, RunSize, patch_starts }
import ./core/planes
import ./core/points { are_all_the_same, are_finite, is_finite }

pub type SizeMismatch = plan.SizeMismatch
pub type Point = points.Point
pub type Label = labels.Label
pub type Reason = labels.Reason
pub type Eigenvalues = labels.Eigenvalues
pub type Surface = labels.Surface
pub type Description = descriptions.Description
pub type Axis = axes.Axis
pub type Plane = planes.Plane
pub type PlaneName = planes.PlaneName
pub type Direction = planes.Direction

// There isn't exactly one station for each patch.
pub type StationMismatch = too_few_stations | too_many_stations

StationMismatch is Shown {
  fn text(self) -> LogLine {
    match self {
      :too_few_stations => "there are fewer stations than patches"
      :too_many_stations => "there are more stations than patches"
    }
  }
}

// A patch needs this many points. Three always lie in a plane, so even rubble would look flat.
export const min_points = 4

// Holds an answer's place until it's known. All its bytes are zero, so a list of these is made by
// clearing memory, which every core helps with.
const blank = Surface {
  label: :wall,
  eigenvalues: Eigenvalues { largest: 0.0, middle: 0.0, smallest: 0.0 },
}

// Returns a label and three eigenvalues for each patch, in order. `points` holds the patches one
// after another, and `sizes` says how many points each of them has.
export fn label_patches(points: [Point], sizes: [Size]) -> List<Surface> fails SizeMismatch {
  // Only sizes that don't add up are refused, and otherwise each patch gets one answer.
  claim fails == (sizes.sum() != points.size)
  claim (fails :points_missing) == (sizes.sum() > points.size)
  claim if succeeds { result.size == sizes.size }
  claim if succeeds {
    every i in 0..sizes.size { answer_fits(result[i], patch_at(points, sizes, i)) }
  }

  // Each answer comes from its own patch's points and nothing else, to the last bit.
  claim if succeeds {
    every i in 0..sizes.size { identical(result[i], answer_for(patch_at(points, sizes, i))) }
  }

  claim terminates

  work = Plan(sizes, points.size)
  var surfaces = List.filled(sizes.size, blank)
  parallel.parts(edit surfaces, work.job_starts, (number, edit part) => {
    first = work.job_starts[number]
    job = Job {
      points,
      sizes: sizes[first..first + part.size],
      run_size: work.run_size,
      run_starts: work.run_starts[first / work.run_size..],
    }

    job.label(edit part)
  })

  surfaces
}

// Returns what `label_patches` does for each patch, along with where it lies and which way it
// faces. `stations` has one point for each patch: where the instrument stood, in open air. Here x
// is east, y is north and z is up.
export fn describe_patches(points: [Point], sizes: [Size], stations: [Point]) -> List<Description>
    fails SizeMismatch | StationMismatch {
  // Sizes are refused first, then stations, and otherwise each patch gets one answer.
  spec do_sizes_fit = sizes.sum() == points.size

  claim fails == (not do_sizes_fit or stations.size != sizes.size)
  claim (fails :points_missing) == (sizes.sum() > points.size)
  claim (fails :points_left_over) == (sizes.sum() < points.size)
  claim (fails :too_few_stations) == (do_sizes_fit and stations.size < sizes.size)
  claim (fails :too_many_stations) == (do_sizes_fit and stations.size > sizes.size)
  claim if succeeds { result.size == sizes.size }
  claim if succeeds {
    every i in 0..sizes.size { result[i].fits(stations[i]) }
  }

  // Each answer comes from its own patch's points and station and nothing else, to the last bit.
  claim if succeeds {
    every i in 0..sizes.size {
      patch = patch_at(points, sizes, i)
      identical(result[i], Description.of(patch, answer_for(patch), stations[i]))
    }
  }

  claim terminates

  // Labeling keeps only eigenvalues, which is why it's fast, so each patch is then measured again.
  surfaces = label_patches(points, sizes)
  if stations.size < sizes.size { fail StationMismatch.too_few_stations }
  if stations.size > sizes.size { fail StationMismatch.too_many_stations }

  starts = patch_starts(sizes, points.size)
  parallel.filled_by(sizes.size, i => {
    Description.of(points[starts[i]..starts[i + 1]], surfaces[i], stations[i])
  })
}

// The patches that one core labels at a time. Each lane has a run of them, and each step takes the
// next patch from every run.
type Job { points: [Point], sizes: [Size], run_size: RunSize, run_starts: [Size] }

simd fn Job.label(self, edit surfaces: [Surface]) {
  require @sizes.size == surfaces.size
  proved require @is_valid()

  claim every i in 0..surfaces.size { @is_answer(i, surfaces[i]) }

  var patches = @first_patches(), totals = Totals()
  var solver = Solver(covariances(@points, patches, edit totals, _ => {}))
  steps = min(@run_size, @sizes.size)
  for step in 1..steps {
    invariant @has_at(step - 1, patches) and @has_answered(step - 1, surfaces)
    invariant @is_solving(patches, solver)

    // One batch is rotated while the next is added up, so that memory is being read all the time.
    next = @patches_after(patches, step)
    matrices = covariances(@points, next, edit totals, lane => {
      if lane % 2 == 0 { solver.advance() }
    })

    @answer(step - 1, patches, solver, edit surfaces)
    (patches, solver) = (next, Solver(matrices))
  }

  @answer(steps - 1, patches, solver, edit surfaces)
}

inline fn Job.first_patches(self) -> Patches {
  proved require @is_valid()

  claim @has_at(0, result)

  var patches = Patches { count: @sizes.size.ceil_div(@run_size) }
  for lane in 0..patches.count {
    invariant every i in 0..lane {
      patches.starts[i] == @run_starts[i]
        and patches.ends[i] == @run_starts[i] + @sizes[i * @run_size] <= @points.size
    }

    patches.starts[lane] = @run_starts[lane]
    patches.ends[lane] = @run_starts[lane] + @sizes[lane * @run_size]
  }

  patches
}

inline fn Job.patches_after(self, before: Patches, step: Size) -> Patches {
  proved require @is_valid(), 0 < step < min(@run_size, @sizes.size), @has_at(step - 1, before)

  claim @has_at(step, result)

  count = (@sizes.size - step).ceil_div(@run_size)
  var patches = Patches { count, starts: before.ends, ends: before.ends }
  for lane in 0..count {
    invariant every i in lane..lanes { patches.ends[i] == before.ends[i] }
    invariant every i in 0..lane {
      before.ends[i] == @start_of(i * @run_size + step)
        and patches.ends[i] == before.ends[i] + @sizes[i * @run_size + step] <= @points.size
    }

    patch = lane * @run_size + step
    @sizes.prefetch(patch + 8)  // That's the next cache line.
    patches.ends[lane] += @sizes[patch]
  }

  patches
}

// Finishes the rotations for one step's patches, and writes their answers.
inline fn Job.answer(self, step: Size, patches: Patches, solver: Solver, edit surfaces: [Surface]) {
  proved require step < @run_size, @has_at(step, patches), @has_answered(step, surfaces)
  proved require @is_solving(patches, solver)

  claim @has_answered(step + 1, surfaces)

  values = solver.eigenvalues()
  for lane in 0..patches.count {
    invariant @has_answered(step, surfaces)
    invariant every i in 0..surfaces.size {
      if i % @run_size == step and i / @run_size < lane { @is_answer(i, surfaces[i]) }
    }

    patch = lane * @run_size + step
    surfaces.prefetch(patch + 4)
    (start, end) = (patches.starts[lane], patches.ends[lane])
    proof if start < end {
      covariance.no_spread_gives_zero(@points[start..end])
      covariance.bad_point_shows(@points[start..end])
    }

    surfaces[patch] = if end - start < min_points {
      Surface.undecidable(:too_few_points)
    } else if not solver.is_in_range(lane) {
      Surface.undecidable(diagnose(@points[start..end]))
    } else {
      Surface.of(values[0][lane], values[1][lane], values[2][lane])
    }
  }
}

// Says why a patch's covariance matrix can't be used.
fn diagnose(patch: [Point]) -> Reason {
  require patch.size >= min_points

  claim result == reason_for(patch)

  if not patch.all(point => is_finite(point)) {
    :not_finite
  } else if patch.all(point => point == patch[0]) {
    :no_spread
  } else {
    :out_of_range
  }
}

// The points that the caller handed in as patch number `i`.
spec fn patch_at(points: [Point], sizes: [Size], i: Int) -> [Point] {
  require 0 <= i < sizes.size, sizes.sum() == points.size

  start = sizes[..i].sum()
  points[start..start + sizes[i]]
}

// The answer that the code works out for one patch, with no other patches in sight.
spec fn answer_for(patch: [Point]) -> Surface {
  if patch.size <= 3 { return Surface.undecidable(:too_few_points) }

  outcome = matrix_of(patch).outcome()
  (a, b, c) = outcome.eigenvalues
  if outcome.is_in_range { Surface.of(a, b, c) } else { Surface.undecidable(reason_for(patch)) }
}

// An answer is either undecidable, for the first reason that applies and with zeros for its
// eigenvalues, or has the label that its eigenvalues call for. Those are in order, and none is
// negative or NaN. Only a patch of four or more finite points, not all the same, has a label.
spec fn answer_fits(surface: Surface, patch: [Point]) -> Bool {
  values = surface.eigenvalues
  if surface.label is :undecidable(reason) {
    reason == reason_for(patch)
      and values == Eigenvalues { largest: 0.0, middle: 0.0, smallest: 0.0 }
  } else {
    patch.size > 3
      and are_finite(patch)
      and not are_all_the_same(patch)
      and label_fits(surface)
      and values.largest >= values.middle >= values.smallest >= 0.0
  }
}

// The reason that a patch has to be given, if it's undecidable.
spec fn reason_for(patch: [Point]) -> Reason {
  if patch.size <= 3 {
    :too_few_points
  } else if not are_finite(patch) {
    :not_finite
  } else if are_all_the_same(patch) {
    :no_spread
  } else {
    :out_of_range
  }
}

// The points of one of the job's patches.
spec fn Job.patch(self, i: Int) -> [Point] {
  require 0 <= i < @sizes.size, @is_valid()

  @points[@start_of(i)..@start_of(i) + @sizes[i]]
}

// Where a patch's points begin.
spec fn Job.start_of(self, patch: Int) -> Int {
  require 0 <= patch <= @sizes.size, @run_starts.size > 0

  @run_starts[0] + @sizes[..patch].sum()
}

// The job has no more runs than lanes, its points are all there, and each run starts where it
// should.
spec fn Job.is_valid(self) -> Bool {
  0 < @sizes.size <= lanes * @run_size
    and @run_starts.size > 0
    and @start_of(@sizes.size) <= @points.size
    and every lane in 0..lanes {
      if lane * @run_size < @sizes.size {
        lane < @run_starts.size and @run_starts[lane] == @start_of(lane * @run_size)
      }
    }
}

// Whether these are the patches that this step takes, one from each run that has any left.
spec fn Job.has_at(self, step: Size, patches: Patches) -> Bool {
  @run_starts.size > 0
    and patches.are_within(@points.size)
    and (patches.count - 1) * @run_size + step < @sizes.size <= patches.count * @run_size + step
    and every lane in 0..patches.count {
      lane * @run_size + step < @sizes.size
        and patches.starts[lane] == @start_of(lane * @run_size + step)
        and patches.ends[lane] == patches.starts[lane] + @sizes[lane * @run_size + step]
    }
}

// Whether each lane of the solver is on its way to the eigenvalues of that lane's patch.
spec fn Job.is_solving(self, patches: Patches, solver: Solver) -> Bool {
  patches.are_within(@points.size) and every lane in 0..patches.count {
    patch = patches.patch(@points, lane)
    patch.size == 0 or identical(solver.outcome(lane), matrix_of(patch).outcome())
  }
}

spec fn Job.is_answer(self, i: Int, surface: Surface) -> Bool {
  require 0 <= i < @sizes.size, @is_valid()

  answer_fits(surface, @patch(i)) and identical(surface, answer_for(@patch(i)))
}

// Whether the first few patches of every run have their answers.
spec fn Job.has_answered(self, steps: Int, surfaces: [Surface]) -> Bool {
  @is_valid() and surfaces.size == @sizes.size and every i in 0..surfaces.size {
    if i % @run_size < steps { @is_answer(i, surfaces[i]) }
  }
}
