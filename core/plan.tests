test "a job ends with the batch that gives it enough points" {
  sizes = List<Size>.filled(4 * lanes + 3, 10)
  found = jobs(sizes, 10 * sizes.size, enough: 15 * lanes)
  expect found.first_patches == [0, 2 * lanes, 4 * lanes, sizes.size]
  expect found.first_points == [0, 20 * lanes, 40 * lanes, 10 * sizes.size]
}

test "jobs cover every patch, and each begins at its first patch's first point" (
  small_sizes: List<u8>,
  enough: u8,
) {
  sizes: List<Size> = small_sizes.repeat(3).map(size => Size(size))
  found = jobs(sizes, sizes.sum(), enough)
  expect found.first_patches.is_sorted()
  expect found.first_patches[0] == 0 and found.first_patches.last() == sizes.size
  expect found.first_points == found.first_patches.map(patch => sizes[..patch].sum())
}

test "one point too many or too few is refused" (small_sizes: List<u8>) {
  sizes: List<Size> = small_sizes.repeat(3).map(size => Size(size)) + [1]
  expect jobs(sizes, sizes.sum() - 1, 100) fails :points_missing
  expect jobs(sizes, sizes.sum() + 1, 100) fails :points_left_over
}
