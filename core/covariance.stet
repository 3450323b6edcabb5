// Forms the covariance matrices of a batch of patches. A patch is added up eight points at a time,
// and its totals then go into its own lane of the batch.

part covariance_model, covariance_laws

import masks
import ./jacobi { LaneMatrix, Matrices, Row, lanes, zeros }
import ./points { Point, are_all_the_same, are_finite, has_finite_coordinates }
import ./shuffles { Vector, nothing, total_each, total_of, transposed, width }

// Which of a survey's points each lane's patch has. Only the first `count` lanes are used.
pub data Patches {
  count: Size where it <= lanes,
  starts: [Size; lanes] = [0; lanes],
  ends: [Size; lanes] = [0; lanes],
}

pub spec fn Patches.are_within(self, point_count: Int) -> Bool {
  every lane in 0..@count { @starts[lane] <= @ends[lane] <= point_count }
}

// Returns the mean product of each pair of coordinates, as measured from the patch's center. It's
// exactly zero if all the points are the same, and has a NaN on its diagonal if one isn't finite,
// or if there are none. `after_patch` is called with each lane in turn, to fit in other work.
// `totals` is only scratch space, which a caller keeps so that it needn't be cleared each time.
pub inline fn covariances(
  points: [Point],
  patches: Patches,
  edit totals: Totals,
  after_patch: fn(Int),
) -> Matrices {
  proved require patches.are_within(points.size)

  claim are_matrices_of(result, points, patches)

  // Survey coordinates can be millions of times a patch's size, and their squares would drown its
  // spread. Measuring from one of its own points avoids that, and needs only one pass.
  for lane in 0..patches.count {
    invariant every i in 0..lane { totals.has_first_pass(i, patches.patch(points, i)) }

    (start, end) = (patches.starts[lane], patches.ends[lane])
    if start < end { totals.add_up(lane, points, start, end, points[start]) }

    after_patch(lane)
  }

  spread = totals.spread(patches)
  if spread.has_far_origin() { return remeasured(points, patches, edit totals) }
  spread.matrices
}

// If a patch's first point was far from the rest, digits were lost all the same. So this measures
// those patches again, from their centers. Every point still counts.
simd fn remeasured(points: [Point], patches: Patches, edit totals: Totals) -> Matrices {
  proved require patches.are_within(points.size)
  proved require every i in 0..patches.count { totals.has_first_pass(i, patches.patch(points, i)) }

  claim are_matrices_of(result, points, patches)

  spread = totals.spread(patches)
  for lane in 0..patches.count {
    invariant every i in 0..lane { totals.has_last_pass(i, patches.patch(points, i)) }
    invariant every i in lane..patches.count { totals.has_first_pass(i, patches.patch(points, i)) }

    (start, end) = (patches.starts[lane], patches.ends[lane])
    if start < end and spread.is_origin_far(lane) {
      first = points[start]
      center = Point {
        x: first.x + spread.x[lane],
        y: first.y + spread.y[lane],
        z: first.z + spread.z[lane],
      }

      totals.add_up(lane, points, start, end, center)
    }
  }

  totals.spread(patches).matrices
}

// How far ahead of the points in hand others are fetched from memory.
const points_ahead = 80

// How many points are added up plainly. If they repeat, each can cost 1e-16 of the largest
// eigenvalue, so a larger patch is added up a block at a time.
const block_size = 256

// Adds up the blocks' sums. What each addition loses to rounding is carried into the next, so the
// error doesn't grow with the patch.
simd fn sums_by_blocks(points: [Point], start: Size, end: Size, origin: Point) -> Sums {
  require start < end <= points.size

  claim every k in 0..width {
    identical(result.part(k), blocks_of(points[start..end], origin, k, end - start).sums)
  }

  // The first block takes the odd points, so that all the others are full.
  var at = start + (end - start - 1) % block_size + 1
  var sums = sums_around(points, start, at, origin), lost = Sums {}
  while at + block_size <= end {
    invariant start < at <= end and (end - at) % block_size == 0
    invariant every k in 0..width {
      done = blocks_of(points[start..end], origin, k, at - start)
      identical(sums.part(k), done.sums) and identical(lost.part(k), done.lost)
    }

    step = sums_around(points, at, at + block_size, origin).plus(lost)
    next = sums.plus(step)
    (sums, lost) = (next, step.minus(next.minus(sums)))
    at += block_size
  }

  sums
}

inline fn sums_around(points: [Point], start: Size, end: Size, origin: Point) -> Sums {
  require start < end <= points.size

  claim every k in 0..width {
    identical(result.part(k), part_of(points[start..end], origin, k, end - start))
  }

  // The first vector takes the odd points, so that all the others are full.
  odd = (end - start - 1) % width + 1
  var sums = Sums.of(first_offsets(points, start, odd, origin)), at = start + odd
  fetch(points, start + points_ahead)
  while at + width <= end {
    invariant start < at <= end and (end - at) % width == 0
    invariant every k in 0..width {
      identical(sums.part(k), part_of(points[start..end], origin, k, at - start))
    }

    fetch(points, at + points_ahead)
    sums.add(offsets(points, at, origin))
    at += width
  }

  sums
}

// Asks for a vector's worth of points, which is three cache lines.
inline fn fetch(points: [Point], at: Int) {
  points.prefetch(at)
  points.prefetch(at + 3)
  points.prefetch(at + 6)
}

// A vector of points, as measured from an origin.
type Offsets { x: Vector = nothing, y: Vector = nothing, z: Vector = nothing }

inline fn offsets(points: [Point], start: Size, origin: Point) -> Offsets {
  require start + width <= points.size

  claim every k in 0..width {
    identical(result.at(k), offset_of(points[start + k], origin))
  }

  var found = Offsets {}
  for k in 0..width {
    found.x[k] = points[start + k].x - origin.x
    found.y[k] = points[start + k].y - origin.y
    found.z[k] = points[start + k].z - origin.z
  }

  found
}

// Like `offsets`, but those after the first `count` are zero, and so add nothing to any sum.
inline fn first_offsets(points: [Point], start: Size, count: Size, origin: Point) -> Offsets {
  require 0 < count <= width, start + count <= points.size

  claim every k in 0..width {
    identical(
      result.at(k),
      if k < count { offset_of(points[start + k], origin) } else { no_offset },
    )
  }

  all = if start + width <= points.size {
    offsets(points, start, origin)
  } else {
    offsets(padded(points[start..]), 0, origin)
  }

  var found = Offsets {}
  for k in 0..width {
    found.x[k] = if k < count { all.x[k] } else { 0.0 }
    found.y[k] = if k < count { all.y[k] } else { 0.0 }
    found.z[k] = if k < count { all.z[k] } else { 0.0 }
  }

  found
}

// Makes a whole vector of the survey's last few points.
fn padded(last: [Point]) -> [Point; width] {
  require 0 < last.size <= width

  claim every k in 0..last.size { identical(result[k], last[k]) }

  var all = [last[0]; width]
  all[..last.size].copy_from(last)
  all
}

// Running totals of one patch's offsets and of their products, each in eight parts.
type Sums {
  x: Vector = nothing,
  y: Vector = nothing,
  z: Vector = nothing,
  xx: Vector = nothing,
  yy: Vector = nothing,
  zz: Vector = nothing,
  xy: Vector = nothing,
  xz: Vector = nothing,
  yz: Vector = nothing,
}

inline fn Sums.of(first: Offsets) -> Sums {
  claim every k in 0..width { identical(result.part(k), LaneSums.of(first.at(k))) }

  var sums = Sums { x: first.x, y: first.y, z: first.z }
  for k in 0..width {
    (x, y, z) = (first.x[k], first.y[k], first.z[k])
    (sums.xx[k], sums.yy[k], sums.zz[k]) = (x * x, y * y, z * z)
    (sums.xy[k], sums.xz[k], sums.yz[k]) = (x * y, x * z, y * z)
  }

  sums
}

inline fn Sums.add(edit self, more: Offsets) {
  claim every k in 0..width { identical(@part(k), (old self).part(k).plus(more.at(k))) }

  for k in 0..width {
    (x, y, z) = (more.x[k], more.y[k], more.z[k])
    @x[k] += x
    @y[k] += y
    @z[k] += z
    @xx[k] = x.mul_add(x, @xx[k])
    @yy[k] = y.mul_add(y, @yy[k])
    @zz[k] = z.mul_add(z, @zz[k])
    @xy[k] = x.mul_add(y, @xy[k])
    @xz[k] = x.mul_add(z, @xz[k])
    @yz[k] = y.mul_add(z, @yz[k])
  }
}

inline fn Sums.plus(self, other: Sums) -> Sums {
  claim every k in 0..width { identical(result.part(k), both(@part(k), other.part(k))) }

  var sums = copy self
  for k in 0..width {
    sums.x[k] += other.x[k]
    sums.y[k] += other.y[k]
    sums.z[k] += other.z[k]
    sums.xx[k] += other.xx[k]
    sums.yy[k] += other.yy[k]
    sums.zz[k] += other.zz[k]
    sums.xy[k] += other.xy[k]
    sums.xz[k] += other.xz[k]
    sums.yz[k] += other.yz[k]
  }

  sums
}

inline fn Sums.minus(self, other: Sums) -> Sums {
  claim every k in 0..width {
    identical(result.part(k), difference(@part(k), other.part(k)))
  }

  var sums = copy self
  for k in 0..width {
    sums.x[k] -= other.x[k]
    sums.y[k] -= other.y[k]
    sums.z[k] -= other.z[k]
    sums.xx[k] -= other.xx[k]
    sums.yy[k] -= other.yy[k]
    sums.zz[k] -= other.zz[k]
    sums.xy[k] -= other.xy[k]
    sums.xz[k] -= other.xz[k]
    sums.yz[k] -= other.yz[k]
  }

  sums
}

// The sums of each lane's patch. Eight of the nine are added up into one vector, in the order that
// Sums has them. The ninth is left in parts, to be added up along with those of other lanes.
pub type Totals {
  first_eight: [Vector; lanes] = [nothing; lanes],
  yz: [Vector; lanes] = [nothing; lanes],
}

pub inline fn Totals.new() -> Totals { Totals {} }

// Sets a lane's sums to those of the points from `start` up to `end`.
pub inline fn Totals.add_up(
  edit self,
  lane: Int,
  points: [Point],
  start: Size,
  end: Size,
  origin: Point,
) {
  require 0 <= lane < lanes, start < end <= points.size

  claim identical(@at(lane), sums_of(points[start..end], origin))
  claim every other in 0..lanes { other == lane or identical(@at(other), (old self).at(other)) }

  if end - start <= block_size {
    @set(lane, sums_around(points, start, end, origin))
  } else {
    @set(lane, sums_by_blocks(points, start, end, origin))
  }
}

inline fn Totals.set(edit self, lane: Int, sums: Sums) {
  require 0 <= lane < lanes

  claim identical(@at(lane), sums.total())
  claim every other in 0..lanes { other == lane or identical(@at(other), (old self).at(other)) }

  all = total_each([sums.x, sums.y, sums.z, sums.xx, sums.yy, sums.zz, sums.xy, sums.xz])
  for k in 0..width { @first_eight[lane][k] = all[k] }
  for k in 0..width { @yz[lane][k] = sums.yz[k] }
}

// Each lane's covariance matrix, and where its patch's center is as measured from the origin.
pub data Spread { matrices: Matrices = Matrices {}, x: Row = zeros, y: Row = zeros, z: Row = zeros }

pub inline fn Totals.spread(self, patches: Patches) -> Spread {
  claim every i in 0..lanes {
    identical(result.at(i), @at(i).spread(patches.ends[i] - patches.starts[i]))
  }

  var spread = Spread {}
  for group in 0..lanes / width {
    first = group * width
    sums = transposed(eight_of(@first_eight, first))
    yz = total_each(eight_of(@yz, first))
    for k in 0..width {
      lane = first + k
      share = 1.0 / F64(patches.ends[lane] - patches.starts[lane])
      (x, y, z) = (sums[0][k] * share, sums[1][k] * share, sums[2][k] * share)
      (spread.x[lane], spread.y[lane], spread.z[lane]) = (x, y, z)
      spread.matrices.xx[lane] = sums[3][k] * share - x * x
      spread.matrices.yy[lane] = sums[4][k] * share - y * y
      spread.matrices.zz[lane] = sums[5][k] * share - z * z
      spread.matrices.xy[lane] = sums[6][k] * share - x * y
      spread.matrices.xz[lane] = sums[7][k] * share - x * z
      spread.matrices.yz[lane] = yz[k] * share - y * z
    }
  }

  spread
}

// Whether the origin was over four standard deviations from the center.
pub inline fn Spread.is_origin_far(self, lane: Int) -> Bool {
  require 0 <= lane < lanes

  @x[lane] * @x[lane] + @y[lane] * @y[lane] + @z[lane] * @z[lane] > 16.0 * @matrices.trace(lane)
}

inline fn Spread.has_far_origin(self) -> Bool {
  masks.bitmask_x16(lane => @is_origin_far(lane)) != 0
}

inline fn eight_of(all: [Vector; lanes], first: Int) -> [Vector; width] {
  require 0 <= first <= lanes - width

  [
    all[first],
    all[first + 1],
    all[first + 2],
    all[first + 3],
    all[first + 4],
    all[first + 5],
    all[first + 6],
    all[first + 7],
  ]
}
