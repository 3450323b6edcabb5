test "a job has a run for each lane, or fewer if they have enough points" {
  runs: List<Size> = List.filled_by(2 * lanes + 4, run => 10 * run)
  patch_count = 3 * (2 * lanes + 3) - 1
  expect job_starts(runs, patch_count, 3, enough: 1000) == [0, 3 * lanes, 6 * lanes, patch_count]
  expect job_starts([0, 5, 900, 905, 910], 4, 1, enough: 100) == [0, 2, 4]
}

test "each job is a few whole runs, and each run begins at its first patch's first point" (
  some_sizes: List<u16>,
  shift: u8,
) {
  sizes: List<Size> = some_sizes.repeat(9).map(size => Size(size) >> (shift % 16))
  found = Plan(sizes, sizes.sum())
  for run, start in found.run_starts {
    expect start == sizes.first_items(run * found.run_size).sum()
  }

  expect found.run_starts.size == sizes.size.ceil_div(found.run_size) + 1
  expect found.job_starts[0] == 0 and found.job_starts.last() == sizes.size
  for job in 1..found.job_starts.size {
    (first, end) = (found.job_starts[job - 1], found.job_starts[job])
    expect first % found.run_size == 0 and 0 < end - first <= lanes * found.run_size
  }
}

test "one point too many or too few is refused" (small_sizes: List<u8>) {
  sizes: List<Size> = small_sizes.repeat(3).map(size => Size(size)) + [1]
  expect Plan(sizes, sizes.sum() - 1) fails :points_missing
  expect Plan(sizes, sizes.sum() + 1) fails :points_left_over
}

test "the longest run of the largest sizes is refused, and doesn't overflow" {
  sizes = List<Size>.filled(2 * max_run_size, 1 << 56)
  expect run_starts(sizes, 1 << 56, max_run_size) fails :points_missing
}
