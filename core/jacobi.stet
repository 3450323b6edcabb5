// Diagonalizes covariance matrices with Jacobi rotations, one matrix in each vector lane.

part jacobi_model

import masks

// How many matrices are worked on side by side. That's several vectors' worth, so that the
// processor has other work while it waits for a square root.
pub const lanes = 16

// One number for each lane.
pub type Row = [F64; lanes]

pub const zeros: Row = [0.0; lanes]

// A symmetric three-by-three matrix in each lane.
pub data Matrices {
  xx: Row = zeros,
  yy: Row = zeros,
  zz: Row = zeros,
  xy: Row = zeros,
  xz: Row = zeros,
  yz: Row = zeros,
}

pub inline fn Matrices.trace(self, lane: Int) -> F64 {
  require 0 <= lane < lanes

  @xx[lane] + @yy[lane] + @zz[lane]
}

// Whether this lane's eigenvalues can be found. The range is an F64's, less the room that's needed
// to keep every digit and to add up a patch's squares. It's false for a NaN on the diagonal.
inline fn Matrices.is_in_range(self, lane: Int) -> Bool {
  require 0 <= lane < lanes

  (1e-290 <= @trace(lane)) & (@trace(lane) <= 1e290)
}

// What's left of each lane's matrix after its first rotation. The entry that was cleared last is
// zero, so one axis, the hub, is coupled to the other two, and they aren't coupled to each other.
// The signs of those two entries don't affect an eigenvalue, so only their squares are kept, which
// saves each rotation a square root.
type Chain {
  // The diagonal.
  hub: Row = zeros,
  near: Row = zeros,
  far: Row = zeros,
  // The squares of the entries between the hub and the others. The nearer one's is the larger.
  near_square: Row = zeros,
  far_square: Row = zeros,
}

// An error of this size is less than the rounding of the trace.
const rounding = 1e-16

// An entry or a gap of this size can't show in an eigenvalue.
const negligible = 1e-20

// Nearly every matrix has settled after this many rotations, so no time goes on asking sooner.
const usual_rotations = 9

// Each rotation roughly multiplies the two entries that are left, so this limit is far more than a
// matrix needs.
const max_rotations = 36

// Matrices that are on their way to being diagonal. A rotation mostly waits for its square root and
// its division, so a caller can save time by making each one in the middle of other work.
pub type Solver {
  chain: Chain,
  // What each lane's matrix was divided by.
  units: Row,
  // A bit for each lane that's in range.
  in_range: u16,
  rotations: Int where 1 <= it <= usual_rotations,
}

pub inline fn Solver.new(matrices: Matrices) -> Solver {
  claim every lane in 0..lanes { identical(result.outcome(lane), matrices.at(lane).outcome()) }

  (scaled, units) = matrices.scaled()
  in_range = masks.bitmask_x16(lane => matrices.is_in_range(lane))
  Solver { chain: scaled.rotated(), units, in_range, rotations: 1 }
}

pub inline fn Solver.is_in_range(self, lane: Int) -> Bool {
  require 0 <= lane < lanes

  ((@in_range >> lane) & 1) == 1
}

// Makes one of the rotations that `eigenvalues` would. That doesn't change what it returns.
pub inline fn Solver.advance(edit self) {
  claim every lane in 0..lanes { identical(@outcome(lane), (old self).outcome(lane)) }

  if @rotations < usual_rotations {
    @chain.rotate()
    @rotations += 1
  }
}

// Returns the three eigenvalues of each lane's matrix, in no particular order. They mean nothing
// for a lane that isn't in range.
pub inline fn Solver.eigenvalues(self, rotations: Int = max_rotations) -> [Row; 3] {
  claim every k in 0..lanes {
    result[0][k] >= 0.0 and result[1][k] >= 0.0 and result[2][k] >= 0.0
  }

  // With the usual limit, no lane's eigenvalues depend on how long the others take to settle.
  claim if rotations == max_rotations {
    every k in 0..lanes {
      identical((result[0][k], result[1][k], result[2][k]), @outcome(k).eigenvalues)
    }
  }

  var chain = @chain
  for done in @rotations..usual_rotations {
    invariant chain.ends_like(done, self)

    chain.rotate()
  }

  for done in usual_rotations..rotations {
    invariant if rotations == max_rotations { chain.ends_like(done, self) }

    if chain.has_settled() { break }
    chain.rotate_unsettled()
  }

  [variances(chain.hub, @units), variances(chain.near, @units), variances(chain.far, @units)]
}

// The bits of an F64 that hold its exponent.
const exponent_bits: u64 = 0x7ff << 52

// Returns each matrix divided by a power of two, and that power. This is exact, and brings the
// trace to between 1 and 2, so that squaring an entry can't overflow.
inline fn Matrices.scaled(self) -> (Matrices, Row) {
  claim every k in 0..lanes {
    identical(result.0.at(k), @at(k).scaled()) and identical(result.1[k], @at(k).unit())
  }

  var scaled = Matrices {}, units = zeros
  for k in 0..lanes {
    exponent = @trace(k).bits() & exponent_bits
    units[k] = F64.from_bits(exponent)
    scale = 0.5 * F64.from_bits(exponent_bits - exponent)
    (scaled.xx[k], scaled.yy[k], scaled.zz[k]) = (@xx[k] * scale, @yy[k] * scale, @zz[k] * scale)
    (scaled.xy[k], scaled.xz[k], scaled.yz[k]) = (@xy[k] * scale, @xz[k] * scale, @yz[k] * scale)
  }

  (scaled, units)
}

// The smaller of the turns that clear the entry between two axes, p and q.
type Rotation {
  // What p's diagonal entry gains and q's loses.
  shift: F64,
  // The angle's tangent is the entry divided by this.
  adjacent: F64,
  // One over the square of that triangle's hypotenuse.
  scale: F64,
  sine_squared: F64,
}

// `square` is the square of the entry to clear. If it's zero, the rotation changes nothing.
inline fn Rotation.new(pp: F64, qq: F64, square: F64) -> Rotation {
  // The gap is kept from zero so that nothing is divided by zero.
  half_gap = (pp - qq).abs().mul_add(0.5, negligible)
  radius = half_gap.mul_add(half_gap, square).sqrt()
  adjacent = half_gap + radius
  scale = 1.0 / adjacent.mul_add(adjacent, square)
  sine_squared = square * scale
  diameter = if pp < qq { -2.0 * radius } else { 2.0 * radius }
  Rotation {
    shift: diameter * sine_squared,
    adjacent: if pp < qq { -adjacent } else { adjacent },
    scale,
    sine_squared,
  }
}

// Clears xy, which makes z the hub.
inline fn Matrices.rotated(self) -> Chain {
  claim every k in 0..lanes { identical(result.at(k), @at(k).first_rotated()) }

  var chain = Chain { hub: @zz }
  for k in 0..lanes {
    turn = Rotation(@xx[k], @yy[k], @xy[k] * @xy[k])
    (xx, yy) = (@xx[k] + turn.shift, @yy[k] - turn.shift)
    xz = turn.adjacent.mul_add(@xz[k], @xy[k] * @yz[k])
    yz = turn.adjacent.mul_add(@yz[k], -@xy[k] * @xz[k])
    (xz_square, yz_square) = (xz * xz * turn.scale, yz * yz * turn.scale)

    is_x_near = xz_square > yz_square
    chain.near[k] = if is_x_near { xx } else { yy }
    chain.far[k] = if is_x_near { yy } else { xx }
    chain.near_square[k] = if is_x_near { xz_square } else { yz_square }
    chain.far_square[k] = if is_x_near { yz_square } else { xz_square }
  }

  chain
}

// Clears the larger entry. The other is shared out between the two axes that were turned, so the
// far axis becomes the hub. The old hub keeps the larger share, since the turn is at most 45°.
inline fn Chain.rotate(edit self) {
  claim every k in 0..lanes { identical(@at(k), (old self).at(k).rotated()) }

  for k in 0..lanes {
    turn = Rotation(@hub[k], @near[k], @near_square[k])
    (@hub[k], @near[k], @far[k]) = (@far[k], @hub[k] + turn.shift, @near[k] - turn.shift)

    // What's negligible is dropped, or it would shrink to a subnormal number, and those are slow.
    share = @far_square[k] * turn.sine_squared
    @near_square[k] = @far_square[k] - share
    @far_square[k] = if share > negligible * negligible { share } else { 0.0 }
  }
}

// A lane that has settled is left as it is, so it keeps its answer to the last bit, however long
// the others take.
inline fn Chain.rotate_unsettled(edit self) {
  claim every k in 0..lanes {
    before = (old self).at(k)
    identical(@at(k), if before.is_unsettled() { before.rotated() } else { before })
  }

  var turned = copy self
  turned.rotate()
  for k in 0..lanes {
    is_needed = @is_unsettled(k)
    @hub[k] = if is_needed { turned.hub[k] } else { @hub[k] }
    @near[k] = if is_needed { turned.near[k] } else { @near[k] }
    @far[k] = if is_needed { turned.far[k] } else { @far[k] }
    @near_square[k] = if is_needed { turned.near_square[k] } else { @near_square[k] }
    @far_square[k] = if is_needed { turned.far_square[k] } else { @far_square[k] }
  }
}

inline fn Chain.has_settled(self) -> Bool {
  claim if result {
    every k in 0..lanes { not @at(k).is_unsettled() }
  }

  masks.bitmask_x16(lane => @is_unsettled(lane)) == 0
}

// Whether either of this lane's entries still matters.
inline fn Chain.is_unsettled(self, k: Int) -> Bool {
  require 0 <= k < lanes

  matters(@near_square[k], @hub[k] - @near[k]) | matters(@far_square[k], @hub[k] - @far[k])
}

// An entry moves an eigenvalue by at most its own size, and at most its square over the gap
// between its two diagonal entries.
inline fn matters(square: F64, gap: F64) -> Bool { square > rounding * (gap.abs() + rounding) }

// Undoes the scaling. A variance can't be negative, but rounding can leave one that
// should be zero just below it.
inline fn variances(diagonal: Row, units: Row) -> Row {
  claim every k in 0..lanes { result[k] >= 0.0 }
  claim every k in 0..lanes { identical(result[k], variance_of(diagonal[k], units[k])) }

  var row = zeros
  for k in 0..lanes {
    variance = diagonal[k] * units[k]
    row[k] = if variance > 0.0 { variance } else { 0.0 }
  }

  row
}
