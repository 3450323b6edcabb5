// Checks a survey's patch sizes, and divides the work. A run is a stretch of patches that one lane
// goes through in order, and a job is the runs that one core has side by side. A core reads memory
// about a third faster from many places at once than from one.

import parallel
import ./jacobi { lanes }

// The patches' sizes don't add up to the number of points.
pub type SizeMismatch = points_missing | points_left_over

pub SizeMismatch is Shown {
  fn text(self) -> LogLine {
    match self {
      :points_missing => "the patches' sizes add up to more than the number of points"
      :points_left_over => "the patches' sizes add up to less than the number of points"
    }
  }
}

// How many patches a run has, though the last may have fewer. The limit keeps a run's total within
// a u64, and longer runs were no faster.
pub type RunSize = Int where 1 <= it <= max_run_size

const max_run_size = 255

pub data Plan {
  run_size: RunSize,
  // Each run's first point, and then the number of points.
  run_starts: List<Size>,
  // Each job's first patch, and then the number of patches.
  job_starts: List<Int>,
}

pub fn Plan.new(sizes: [Size], point_count: Size) -> Plan fails SizeMismatch {
  // There have to be enough jobs to keep every core busy to the end, unless there's little to do.
  job_points = max(point_count / 64, 1 << 13)
  job_count = (point_count + 8 * sizes.size) / job_points + 1

  // An odd size keeps the lanes' answers from competing for the same sets of the cache.
  run_size = min(sizes.size.ceil_div(job_count * lanes) | 1, max_run_size)
  starts = run_starts(sizes, point_count, run_size)
  jobs = job_starts(starts, sizes.size, run_size, 2 * job_points)
  Plan { run_size, run_starts: starts, job_starts: jobs }
}

fn run_starts(sizes: [Size], point_count: Size, run_size: RunSize) -> List<Size>
    fails SizeMismatch {
  totals = parallel.filled_by(sizes.size.ceil_div(run_size), run => {
    var total: u64 = 0
    for size in sizes.chunk_up_to(run, run_size) { total += u64(size) }
    total
  })

  var starts = List<Size>.filled(totals.size + 1, 0), end: Size = 0
  for run, total in totals {
    if total > u64(point_count - end) { fail :points_missing }
    end += Int(total)
    starts[run + 1] = end
  }

  if end < point_count { fail :points_left_over }
  starts
}

// A job has a run for each lane, unless fewer runs already have `enough` points. That spreads a
// cluster of huge patches over the cores.
fn job_starts(runs: [Size], patch_count: Size, run_size: RunSize, enough: Size) -> List<Int> {
  var starts: List<Int> = [0], first = 0
  for run in 1..runs.size - 1 {
    if run - first == lanes or runs[run] - runs[first] >= enough {
      starts.push(run * run_size)
      first = run
    }
  }

  if patch_count > 0 { starts.push(patch_count) }
  starts
}
