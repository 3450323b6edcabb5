// Proves that a patch with no spread, or with a point that isn't finite, shows it in its matrix's
// trace. That's all that the code looks at before it gives a patch a label.

part of covariance

// Every offset from the first point is exactly zero, so no rounding can make a spread of it.
pub proof fn no_spread_gives_zero(patch: [Point]) {
  require 0 < patch.size <= 1 << 56

  claim if are_finite(patch) and are_all_the_same(patch) { matrix_of(patch).trace() == 0.0 }

  if are_finite(patch) and are_all_the_same(patch) {
    prove every k in 0..width { blocks_of(patch, patch[0], k, patch.size).sums.is_zero() } by {
      blocks_are_zero(patch, k, patch.size)
    }

    zero_has_no_spread(sums_of(patch, patch[0]), patch.size)

    // The first point is at the center, so there's no second pass to think about.
    prove identical(last_origin(patch), patch[0])
  }
}

// Whether the sums that go into the trace are zero.
spec fn LaneSums.is_zero(self) -> Bool {
  @x == 0.0 and @y == 0.0 and @z == 0.0 and @xx == 0.0 and @yy == 0.0 and @zz == 0.0
}

proof fn zeros_add_up_to_zero(a: LaneSums, b: LaneSums) {
  about both(a, b)

  claim if a.is_zero() and b.is_zero() { both(a, b).is_zero() }
}

proof fn zeros_differ_by_zero(a: LaneSums, b: LaneSums) {
  about difference(a, b)

  claim if a.is_zero() and b.is_zero() { difference(a, b).is_zero() }
}

proof fn blocks_are_zero(patch: [Point], k: Int, count: Int) {
  require 0 <= k < width, 0 < count <= patch.size, are_finite(patch), are_all_the_same(patch)
  decreases count

  spec blocks = blocks_of(patch, patch[0], k, count)

  claim blocks.sums.is_zero() and blocks.lost.is_zero()

  if count <= block_size {
    part_is_zero(patch[..count], patch[0], k, count)
  } else {
    // The last block adds up to zero, and so do those before it, with nothing to carry.
    part_is_zero(patch[count - block_size..count], patch[0], k, block_size)
    blocks_are_zero(patch, k, count - block_size)
  }
}

proof fn part_is_zero(block: [Point], origin: Point, k: Int, count: Int) {
  require 0 <= k < width, 0 < count <= block.size, are_finite(block)
  require every point in block {
    point.x == origin.x and point.y == origin.y and point.z == origin.z
  }

  decreases count

  claim part_of(block, origin, k, count).is_zero()

  if count > width { part_is_zero(block, origin, k, count - width) }
}

proof fn zero_has_no_spread(sums: LaneSums, count: Size) {
  require sums.is_zero(), count > 0

  claim sums.spread(count).matrix.trace() == 0.0 and not sums.spread(count).has_far_origin()
}

// A NaN or an infinity never drops out of a sum, whatever origin the patch is measured from.
pub proof fn bad_point_shows(patch: [Point]) {
  require 0 < patch.size <= 1 << 56

  claim if not are_finite(patch) { not matrix_of(patch).trace().is_finite() }

  origin = last_origin(patch)
  if matrix_of(patch).trace().is_finite() {
    finite_trace_has_finite_sums(sums_of(patch, origin), patch.size)
    finite_blocks_have_finite_points(patch, origin, patch.size)
  }
}

// Whether the sums of the offsets themselves are finite.
spec fn LaneSums.is_finite(self) -> Bool { @x.is_finite() and @y.is_finite() and @z.is_finite() }

proof fn finite_sum_has_finite_terms(a: LaneSums, b: LaneSums) {
  about both(a, b)

  claim if both(a, b).is_finite() { a.is_finite() and b.is_finite() }
}

proof fn finite_trace_has_finite_sums(sums: LaneSums, count: Size) {
  require sums.spread(count).matrix.trace().is_finite()

  claim sums.is_finite()
}

proof fn finite_offset_has_finite_point(sums: LaneSums, point: Point, origin: Point) {
  claim if sums.plus(offset_of(point, origin)).is_finite() {
    sums.is_finite() and has_finite_coordinates(point)
  }
}

proof fn finite_blocks_have_finite_points(patch: [Point], origin: Point, count: Int) {
  require 0 < count <= patch.size
  require every k in 0..width { blocks_of(patch, origin, k, count).sums.is_finite() }
  decreases count

  claim are_finite(patch[..count])

  start = max(count - block_size, 0)
  finite_parts_have_finite_points(patch[start..count], origin, count - start)
  if start > 0 { finite_blocks_have_finite_points(patch, origin, start) }
}

proof fn finite_parts_have_finite_points(patch: [Point], origin: Point, count: Int) {
  require 0 < count <= patch.size
  require every k in 0..width { part_of(patch, origin, k, count).is_finite() }
  decreases count

  claim are_finite(patch[..count])

  start = max(count - width, 0)
  prove every i in start..count { has_finite_coordinates(patch[i]) } by {
    prove part_of(patch, origin, i - start, count).is_finite()
    if start > 0 {
      finite_offset_has_finite_point(part_of(patch, origin, i - start, start), patch[i], origin)
    }
  }

  if start > 0 {
    prove every k in 0..width { part_of(patch, origin, k, start).is_finite() }
    finite_parts_have_finite_points(patch, origin, start)
  }
}
