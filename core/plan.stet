// Checks a survey's patch sizes, and divides its patches into batches, and those into jobs.

import parallel
import ./jacobi { lanes }

// The patches' sizes don't add up to the number of points.
pub type SizeMismatch = points_missing | points_left_over

pub SizeMismatch is Shown {
  fn text(self) -> LogLine {
    match self {
      :points_missing => "the patches' sizes add up to more than the number of points"
      :points_left_over => "the patches' sizes add up to less than the number of points"
    }
  }
}

// A job is a run of patches that one core labels. Each list ends with where the last job does.
pub data Jobs { first_patches: List<Int> = [0], first_points: List<Size> = [0] }

// Returns how many points make a job. A long job reads memory faster, but there have to be enough
// jobs to keep every core busy to the end.
pub fn job_points(point_count: Size) -> Size { (point_count / 256).clamp(1 << 10, 1 << 16) }

// Returns jobs of whole batches. Each but the last has at least `enough` points.
pub fn jobs(sizes: [Size], point_count: Size, enough: Size) -> Jobs fails SizeMismatch {
  // Any size that's more than all the points is as wrong as any other, and these can't overflow.
  totals = parallel.filled_by(sizes.size.ceil_div(lanes), batch => {
    var total = 0
    for size in sizes.chunk_up_to(batch, lanes) { total += min(size, point_count + 1) }
    total
  })

  var plan = Jobs {}, start: Size = 0, end: Size = 0
  for batch, total in totals {
    if total > point_count - end { fail :points_missing }
    end += total
    if end - start >= enough or batch + 1 == totals.size {
      plan.first_patches.push(min((batch + 1) * lanes, sizes.size))
      plan.first_points.push(end)
      start = end
    }
  }

  if end < point_count { fail :points_left_over }
  plan
}
