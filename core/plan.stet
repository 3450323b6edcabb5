// Checks a survey's patch sizes, and divides the work. A run is a stretch of patches that one lane
// goes through in order, and a job is the runs that one core has side by side. A core reads memory
// about a third faster from many places at once than from one.

import parallel
import ./jacobi { lanes }

// The patches' sizes don't add up to the number of points.
pub type SizeMismatch = points_missing | points_left_over

pub SizeMismatch is Shown {
  fn text(self) -> LogLine {
    match self {
      :points_missing => "the patches' sizes add up to more than the number of points"
      :points_left_over => "the patches' sizes add up to less than the number of points"
    }
  }
}

// How many patches a run has, though the last may have fewer. The limit keeps a run's total within
// a u64, and longer runs were no faster.
pub type RunSize = Int where 1 <= it <= max_run_size

const max_run_size = 255

pub data Plan {
  run_size: RunSize,
  // Each run's first point, and then the number of points.
  run_starts: List<Size>,
  // Each job's first patch, and then the number of patches.
  job_starts: List<Int>,
}

pub fn Plan.new(sizes: [Size], point_count: Size) -> Plan fails SizeMismatch {
  claim fails == (sizes.sum() != point_count)
  claim (fails :points_missing) == (sizes.sum() > point_count)
  claim if succeeds {
    are_run_starts(result.run_starts, sizes, result.run_size)
      and are_job_starts(result.job_starts, sizes.size, result.run_size)
  }

  // There have to be enough jobs to keep every core busy to the end, unless there's little to do.
  job_points = max(point_count / 64, 1 << 13)
  job_count = (point_count + 8 * sizes.size) / job_points + 1

  // An odd size keeps the lanes' answers from competing for the same sets of the cache.
  run_size = min(sizes.size.ceil_div(job_count * lanes) | 1, max_run_size)
  starts = run_starts(sizes, point_count, run_size)
  jobs = job_starts(starts, sizes.size, run_size, 2 * job_points)
  Plan { run_size, run_starts: starts, job_starts: jobs }
}

// Returns each patch's first point, and then the number of points.
pub fn patch_starts(sizes: [Size], point_count: Size) -> List<Size> fails SizeMismatch {
  claim fails == (sizes.sum() != point_count)
  claim if succeeds {
    result.size == sizes.size + 1 and every i in 0..result.size { result[i] == sizes[..i].sum() }
  }

  run_starts(sizes, point_count, run_size: 1)
}

fn run_starts(sizes: [Size], point_count: Size, run_size: RunSize) -> List<Size>
    fails SizeMismatch {
  claim fails == (sizes.sum() != point_count)
  claim (fails :points_missing) == (sizes.sum() > point_count)
  claim if succeeds { are_run_starts(result, sizes, run_size) }

  totals = parallel.filled_by(sizes.size.ceil_div(run_size), run => {
    total_of(sizes[run * run_size..min((run + 1) * run_size, sizes.size)])
  })

  var starts = List<Size>.filled(totals.size + 1, 0), end: Size = 0
  for run, total in totals {
    invariant end == sizes[..min(run * run_size, sizes.size)].sum() <= point_count

    if total > u64(point_count - end) { fail :points_missing }
    end += Int(total)
    starts[run + 1] = end
  }

  if end < point_count { fail :points_left_over }
  starts
}

fn total_of(sizes: [Size]) -> u64 {
  require sizes.size <= max_run_size

  claim result == sizes.sum()

  var total: u64 = 0
  for size in sizes { total += u64(size) }
  total
}

// A job has a run for each lane, unless fewer runs already have `enough` points. That spreads a
// cluster of huge patches over the cores.
fn job_starts(runs: [Size], patch_count: Size, run_size: RunSize, enough: Size) -> List<Int> {
  proved require runs.size == patch_count.ceil_div(run_size) + 1

  claim are_job_starts(result, patch_count, run_size)

  var starts: List<Int> = [0], first = 0
  for run in 1..runs.size - 1 {
    invariant 0 <= first < run <= first + lanes
    invariant are_job_starts(starts, first * run_size, run_size)

    if run - first == lanes or runs[run] - runs[first] >= enough {
      starts.push(run * run_size)
      first = run
    }
  }

  if patch_count > 0 { starts.push(patch_count) }
  starts
}

pub spec fn are_run_starts(starts: [Size], sizes: [Size], run_size: RunSize) -> Bool {
  starts.size == sizes.size.ceil_div(run_size) + 1 and every run in 0..starts.size {
    starts[run] == sizes[..min(run * run_size, sizes.size)].sum()
  }
}

// The jobs cover all the patches. Each begins where a run does, and has no more runs than lanes.
pub spec fn are_job_starts(starts: [Int], patch_count: Int, run_size: RunSize) -> Bool {
  starts.size > 0
    and starts[0] == 0
    and starts[starts.size - 1] == patch_count
    and every job in 1..starts.size {
      0 <= starts[job - 1] < starts[job] <= patch_count
        and starts[job - 1] % run_size == 0
        and starts[job] - starts[job - 1] <= lanes * run_size
    }
}
