// Labels the patches that one core is given, with one patch in each vector lane at a time.
// plan.stet says how a survey is divided into jobs and runs.

import ./answer_specs { answer_fits, answer_for, reason_for }
import ./covariance { Patches, Totals, covariances, matrix_of }
import ./jacobi { Solver, lanes }
import ./labels { Reason, Surface, min_points }
import ./plan { RunSize }
import ./points { Point, is_finite }

// The patches that one core labels at a time. Each lane has a run of them, and each step takes the
// next patch from every run.
pub data Job { points: [Point], sizes: [Size], run_size: RunSize, run_starts: [Size] }

pub simd fn Job.label(self, edit surfaces: [Surface]) {
  require @sizes.size == surfaces.size
  proved require @is_valid()

  claim every i in 0..surfaces.size { @is_answer(i, surfaces[i]) }

  var patches = @first_patches(), totals = Totals()
  var solver = Solver(covariances(@points, patches, edit totals, _ => {}))
  steps = min(@run_size, @sizes.size)
  for step in 1..steps {
    invariant @has_at(step - 1, patches) and @has_answered(step - 1, surfaces)
    invariant @is_solving(patches, solver)

    // One batch is rotated while the next is added up, so that memory is being read all the time.
    next = @patches_after(patches, step)
    matrices = covariances(@points, next, edit totals, lane => {
      if lane % 2 == 0 { solver.advance() }
    })

    @answer(step - 1, patches, solver, edit surfaces)
    (patches, solver) = (next, Solver(matrices))
  }

  @answer(steps - 1, patches, solver, edit surfaces)
}

inline fn Job.first_patches(self) -> Patches {
  proved require @is_valid()

  claim @has_at(0, result)

  var patches = Patches { count: @sizes.size.ceil_div(@run_size) }
  for lane in 0..patches.count {
    invariant every i in 0..lane {
      patches.starts[i] == @run_starts[i]
        and patches.ends[i] == @run_starts[i] + @sizes[i * @run_size] <= @points.size
    }

    patches.starts[lane] = @run_starts[lane]
    patches.ends[lane] = @run_starts[lane] + @sizes[lane * @run_size]
  }

  patches
}

inline fn Job.patches_after(self, before: Patches, step: Size) -> Patches {
  proved require @is_valid(), 0 < step < min(@run_size, @sizes.size), @has_at(step - 1, before)

  claim @has_at(step, result)

  count = (@sizes.size - step).ceil_div(@run_size)
  var patches = Patches { count, starts: before.ends, ends: before.ends }
  for lane in 0..count {
    invariant every i in lane..lanes { patches.ends[i] == before.ends[i] }
    invariant every i in 0..lane {
      before.ends[i] == @start_of(i * @run_size + step)
        and patches.ends[i] == before.ends[i] + @sizes[i * @run_size + step] <= @points.size
    }

    patch = lane * @run_size + step
    @sizes.prefetch(patch + 8)  // That's the next cache line.
    patches.ends[lane] += @sizes[patch]
  }

  patches
}

// Finishes the rotations for one step's patches, and writes their answers.
inline fn Job.answer(self, step: Size, patches: Patches, solver: Solver, edit surfaces: [Surface]) {
  proved require step < @run_size, @has_at(step, patches), @has_answered(step, surfaces)
  proved require @is_solving(patches, solver)

  claim @has_answered(step + 1, surfaces)

  values = solver.eigenvalues()
  for lane in 0..patches.count {
    invariant @has_answered(step, surfaces)
    invariant every i in 0..surfaces.size {
      if i % @run_size == step and i / @run_size < lane { @is_answer(i, surfaces[i]) }
    }

    patch = lane * @run_size + step
    surfaces.prefetch(patch + 4)
    (start, end) = (patches.starts[lane], patches.ends[lane])
    proof if start < end {
      covariance.no_spread_gives_zero(@points[start..end])
      covariance.bad_point_shows(@points[start..end])
    }

    surfaces[patch] = if end - start < min_points {
      Surface.undecidable(:too_few_points)
    } else if not solver.is_in_range(lane) {
      Surface.undecidable(diagnose(@points[start..end]))
    } else {
      Surface.of(values[0][lane], values[1][lane], values[2][lane])
    }
  }
}

// Says why a patch's covariance matrix can't be used.
fn diagnose(patch: [Point]) -> Reason {
  require patch.size >= min_points

  claim result == reason_for(patch)

  if not patch.all(point => is_finite(point)) {
    :not_finite
  } else if patch.all(point => point == patch[0]) {
    :no_spread
  } else {
    :out_of_range
  }
}

// The points of one of the job's patches.
spec fn Job.patch(self, i: Int) -> [Point] {
  require 0 <= i < @sizes.size, @is_valid()

  @points[@start_of(i)..@start_of(i) + @sizes[i]]
}

// Where a patch's points begin.
spec fn Job.start_of(self, patch: Int) -> Int {
  require 0 <= patch <= @sizes.size, @run_starts.size > 0

  @run_starts[0] + @sizes[..patch].sum()
}

// The job has no more runs than lanes, its points are all there, and each run starts where it
// should.
spec fn Job.is_valid(self) -> Bool {
  0 < @sizes.size <= lanes * @run_size
    and @run_starts.size > 0
    and @start_of(@sizes.size) <= @points.size
    and every lane in 0..lanes {
      if lane * @run_size < @sizes.size {
        lane < @run_starts.size and @run_starts[lane] == @start_of(lane * @run_size)
      }
    }
}

// Whether these are the patches that this step takes, one from each run that has any left.
spec fn Job.has_at(self, step: Size, patches: Patches) -> Bool {
  @run_starts.size > 0
    and patches.are_within(@points.size)
    and (patches.count - 1) * @run_size + step < @sizes.size <= patches.count * @run_size + step
    and every lane in 0..patches.count {
      lane * @run_size + step < @sizes.size
        and patches.starts[lane] == @start_of(lane * @run_size + step)
        and patches.ends[lane] == patches.starts[lane] + @sizes[lane * @run_size + step]
    }
}

// Whether each lane of the solver is on its way to the eigenvalues of that lane's patch.
spec fn Job.is_solving(self, patches: Patches, solver: Solver) -> Bool {
  patches.are_within(@points.size) and every lane in 0..patches.count {
    patch = patches.patch(@points, lane)
    patch.size == 0 or identical(solver.outcome(lane), matrix_of(patch).outcome())
  }
}

spec fn Job.is_answer(self, i: Int, surface: Surface) -> Bool {
  require 0 <= i < @sizes.size, @is_valid()

  answer_fits(surface, @patch(i)) and identical(surface, answer_for(@patch(i)))
}

// Whether the first few patches of every run have their answers.
spec fn Job.has_answered(self, steps: Int, surfaces: [Surface]) -> Bool {
  @is_valid() and surfaces.size == @sizes.size and every i in 0..surfaces.size {
    if i % @run_size < steps { @is_answer(i, surfaces[i]) }
  }
}
