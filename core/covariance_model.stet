// Describes one patch's covariance matrix, with no other patches in sight. It's only for proofs.
// It makes the code's operations in the code's order, so that the two agree to the last bit.

part of covariance

pub spec fn matrix_of(patch: [Point]) -> LaneMatrix {
  require patch.size > 0

  sums_of(patch, last_origin(patch)).spread(patch.size).matrix
}

// Whether each lane that has any points has the matrix of those points.
pub spec fn are_matrices_of(matrices: Matrices, points: [Point], patches: Patches) -> Bool {
  patches.are_within(points.size) and every lane in 0..patches.count {
    patch = patches.patch(points, lane)
    patch.size == 0 or identical(matrices.at(lane), matrix_of(patch))
  }
}

pub spec fn Patches.patch(self, points: [Point], lane: Int) -> [Point] {
  require 0 <= lane < @count, @are_within(points.size)

  points[@starts[lane]..@ends[lane]]
}

// Where a patch is measured from in the end: its first point, or its center if that point is far
// from the rest.
spec fn last_origin(patch: [Point]) -> Point {
  require patch.size > 0

  first = patch[0]
  spread = sums_of(patch, first).spread(patch.size)
  if spread.has_far_origin() {
    Point {
      x: first.x + spread.center.x,
      y: first.y + spread.center.y,
      z: first.z + spread.center.z,
    }
  } else {
    first
  }
}

data LaneSums { x: F64, y: F64, z: F64, xx: F64, yy: F64, zz: F64, xy: F64, xz: F64, yz: F64 }

data LaneSpread { matrix: LaneMatrix, center: Point }

spec fn LaneSpread.has_far_origin(self) -> Bool {
  (x, y, z) = (@center.x, @center.y, @center.z)
  x * x + y * y + z * z > 16.0 * @matrix.trace()
}

spec fn sums_of(patch: [Point], origin: Point) -> LaneSums {
  require patch.size > 0

  part0 = blocks_of(patch, origin, 0, patch.size).sums
  part1 = blocks_of(patch, origin, 1, patch.size).sums
  part2 = blocks_of(patch, origin, 2, patch.size).sums
  part3 = blocks_of(patch, origin, 3, patch.size).sums
  part4 = blocks_of(patch, origin, 4, patch.size).sums
  part5 = blocks_of(patch, origin, 5, patch.size).sums
  part6 = blocks_of(patch, origin, 6, patch.size).sums
  part7 = blocks_of(patch, origin, 7, patch.size).sums
  both(both(both(part0, part4), both(part2, part6)), both(both(part1, part5), both(part3, part7)))
}

// The sums of some blocks, and what rounding has left out of them.
data LaneBlocks { sums: LaneSums, lost: LaneSums }

// Part `k` of the sums of a patch's first `count` points.
spec fn blocks_of(patch: [Point], origin: Point, k: Int, count: Int) -> LaneBlocks {
  require 0 <= k < width, 0 < count <= patch.size
  decreases count

  if count <= block_size {
    return LaneBlocks { sums: part_of(patch[..count], origin, k, count), lost: no_sums }
  }

  block = part_of(patch[count - block_size..count], origin, k, block_size)
  blocks_of(patch, origin, k, count - block_size).plus(block)
}

spec fn LaneBlocks.plus(self, block: LaneSums) -> LaneBlocks {
  step = both(block, @lost)
  next = both(@sums, step)
  LaneBlocks { sums: next, lost: difference(step, difference(next, @sums)) }
}

// Part `k` of the sums of a block's first `count` points.
spec fn part_of(patch: [Point], origin: Point, k: Int, count: Int) -> LaneSums {
  require 0 <= k < width, 0 < count <= patch.size
  decreases count

  if count <= width {
    return LaneSums.of(if k < count { offset_of(patch[k], origin) } else { no_offset })
  }

  part_of(patch, origin, k, count - width).plus(offset_of(patch[count - width + k], origin))
}

const no_offset = Point { x: 0.0, y: 0.0, z: 0.0 }

const no_sums = LaneSums {
  x: 0.0,
  y: 0.0,
  z: 0.0,
  xx: 0.0,
  yy: 0.0,
  zz: 0.0,
  xy: 0.0,
  xz: 0.0,
  yz: 0.0,
}

spec fn offset_of(point: Point, origin: Point) -> Point {
  Point { x: point.x - origin.x, y: point.y - origin.y, z: point.z - origin.z }
}

spec fn LaneSums.of(offset: Point) -> LaneSums {
  (x, y, z) = (offset.x, offset.y, offset.z)
  LaneSums { x, y, z, xx: x * x, yy: y * y, zz: z * z, xy: x * y, xz: x * z, yz: y * z }
}

spec fn LaneSums.plus(self, offset: Point) -> LaneSums {
  (x, y, z) = (offset.x, offset.y, offset.z)
  LaneSums {
    x: @x + x,
    y: @y + y,
    z: @z + z,
    xx: x.mul_add(x, @xx),
    yy: y.mul_add(y, @yy),
    zz: z.mul_add(z, @zz),
    xy: x.mul_add(y, @xy),
    xz: x.mul_add(z, @xz),
    yz: y.mul_add(z, @yz),
  }
}

spec fn both(a: LaneSums, b: LaneSums) -> LaneSums {
  LaneSums {
    x: a.x + b.x,
    y: a.y + b.y,
    z: a.z + b.z,
    xx: a.xx + b.xx,
    yy: a.yy + b.yy,
    zz: a.zz + b.zz,
    xy: a.xy + b.xy,
    xz: a.xz + b.xz,
    yz: a.yz + b.yz,
  }
}

spec fn difference(a: LaneSums, b: LaneSums) -> LaneSums {
  LaneSums {
    x: a.x - b.x,
    y: a.y - b.y,
    z: a.z - b.z,
    xx: a.xx - b.xx,
    yy: a.yy - b.yy,
    zz: a.zz - b.zz,
    xy: a.xy - b.xy,
    xz: a.xz - b.xz,
    yz: a.yz - b.yz,
  }
}

spec fn LaneSums.spread(self, count: Int) -> LaneSpread {
  share = 1.0 / F64(count)
  (x, y, z) = (@x * share, @y * share, @z * share)
  matrix = LaneMatrix {
    xx: @xx * share - x * x,
    yy: @yy * share - y * y,
    zz: @zz * share - z * z,
    xy: @xy * share - x * y,
    xz: @xz * share - x * z,
    yz: @yz * share - y * z,
  }

  LaneSpread { matrix, center: Point { x, y, z } }
}

// The rest says what one part or one lane of the code's own types holds.

spec fn Offsets.at(self, k: Int) -> Point {
  require 0 <= k < width

  Point { x: @x[k], y: @y[k], z: @z[k] }
}

spec fn Sums.part(self, k: Int) -> LaneSums {
  require 0 <= k < width

  LaneSums {
    x: @x[k],
    y: @y[k],
    z: @z[k],
    xx: @xx[k],
    yy: @yy[k],
    zz: @zz[k],
    xy: @xy[k],
    xz: @xz[k],
    yz: @yz[k],
  }
}

spec fn Sums.total(self) -> LaneSums {
  even = both(both(@part(0), @part(4)), both(@part(2), @part(6)))
  odd = both(both(@part(1), @part(5)), both(@part(3), @part(7)))
  both(even, odd)
}

spec fn Totals.at(self, lane: Int) -> LaneSums {
  require 0 <= lane < lanes

  v = @first_eight[lane]
  LaneSums {
    x: v[0],
    y: v[1],
    z: v[2],
    xx: v[3],
    yy: v[4],
    zz: v[5],
    xy: v[6],
    xz: v[7],
    yz: total_of(@yz[lane]),
  }
}

// An empty patch isn't added up, so its lane may hold anything.
spec fn Totals.has_first_pass(self, lane: Int, patch: [Point]) -> Bool {
  require 0 <= lane < lanes

  patch.size == 0 or identical(@at(lane), sums_of(patch, patch[0]))
}

spec fn Totals.has_last_pass(self, lane: Int, patch: [Point]) -> Bool {
  require 0 <= lane < lanes

  patch.size == 0 or identical(@at(lane), sums_of(patch, last_origin(patch)))
}

spec fn Spread.at(self, lane: Int) -> LaneSpread {
  require 0 <= lane < lanes

  LaneSpread { matrix: @matrices.at(lane), center: Point { x: @x[lane], y: @y[lane], z: @z[lane] } }
}
