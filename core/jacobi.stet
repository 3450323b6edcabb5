// Diagonalizes covariance matrices with Jacobi rotations, one matrix in each vector lane.

// How many matrices are worked on side by side. That's several vectors' worth, so that the
// processor has other work while it waits for a square root.
pub const lanes = 16

// A symmetric three-by-three matrix.
pub data Matrix { xx: F64, yy: F64, zz: F64, xy: F64, xz: F64, yz: F64 }

pub fn Matrix.trace(self) -> F64 { @xx + @yy + @zz }

// One number for each lane.
pub type Row = [F64; lanes]

const zeros: Row = [0.0; lanes]

// A matrix in each lane, divided by its trace, so that squaring an entry can't overflow. A lane
// that's never set holds zeros, and needs no rotations.
pub type Batch {
  trace: Row = zeros,
  xx: Row = zeros,
  yy: Row = zeros,
  zz: Row = zeros,
  xy: Row = zeros,
  xz: Row = zeros,
  yz: Row = zeros,
}

pub fn Batch.new() -> Batch { Batch {} }

// Whether a Batch can take this matrix. The range is an F64's, less the room that's needed to keep
// every digit and to add up a patch's squares. It's false for a NaN on the diagonal.
pub fn Matrix.is_in_range(self) -> Bool { 1e-290 <= @trace() <= 1e290 }

pub inline fn Batch.set(edit self, lane: Int, matrix: Matrix) {
  require 0 <= lane < lanes, matrix.is_in_range()

  trace = matrix.trace()
  scale = 1.0 / trace
  @trace[lane] = trace
  (@xx[lane], @yy[lane], @zz[lane]) = (matrix.xx * scale, matrix.yy * scale, matrix.zz * scale)
  (@xy[lane], @xz[lane], @yz[lane]) = (matrix.xy * scale, matrix.xz * scale, matrix.yz * scale)
}

// An entry off the diagonal that's no larger than this moves no eigenvalue by more than the
// rounding of the trace did.
const negligible = 1e-16

// Sweeps stop when every lane has settled, which nearly always takes three or four. Each one
// roughly squares what's left off the diagonal, so this limit is far more than a matrix needs.
const max_sweeps = 12

// Returns the three eigenvalues of each lane's matrix, in no particular order.
pub simd fn Batch.eigenvalues(self, sweeps: Int = max_sweeps) -> [Row; 3] {
  claim every k in 0..lanes {
    result[0][k] >= 0.0 and result[1][k] >= 0.0 and result[2][k] >= 0.0
  }

  var xx = @xx, yy = @yy, zz = @zz, xy = @xy, xz = @xz, yz = @yz
  for _ in 0..sweeps {
    rotate(edit xx, edit yy, edit xy, edit xz, edit yz)
    rotate(edit xx, edit zz, edit xz, edit xy, edit yz)
    rotate(edit yy, edit zz, edit yz, edit xy, edit xz)

    // The last rotation has just cleared yz.
    if is_negligible(xy) and is_negligible(xz) { break }
  }

  [variances(xx, @trace), variances(yy, @trace), variances(zz, @trace)]
}

// Turns the axes p and q until the entry pq is zero. The third axis is r.
inline fn rotate(edit pp: Row, edit qq: Row, edit pq: Row, edit pr: Row, edit qr: Row) {
  for k in 0..lanes {
    // Where pq is negligible, these values make the cosine exactly 1 and the sine exactly 0. So a
    // lane that has settled keeps its answer to the last bit, however long the others take.
    is_needed = pq[k].abs() > negligible
    off = if is_needed { pq[k] } else { 0.0 }
    half_gap = if is_needed { 0.5 * (qq[k] - pp[k]) } else { 1.0 }

    // The smaller angle that clears pq has the tangent off / adjacent, with half_gap's sign. Going
    // straight to its sine and cosine takes one division, where the usual formula takes three.
    radius = (half_gap * half_gap + off * off).sqrt()
    adjacent = half_gap.abs() + radius
    scale = 1.0 / (2.0 * radius * adjacent).sqrt()
    cosine = adjacent * scale
    sine = (if half_gap < 0.0 { -off } else { off }) * scale

    // This is the tangent times pq.
    shift = (2.0 * radius * sine * sine).copysign(half_gap)
    pp[k] -= shift
    qq[k] += shift
    pq[k] = 0.0
    (pr[k], qr[k]) = (cosine * pr[k] - sine * qr[k], sine * pr[k] + cosine * qr[k])
  }
}

inline fn is_negligible(row: Row) -> Bool {
  var unsettled: u64 = 0
  for k in 0..lanes {
    unsettled |= if row[k].abs() > negligible { 1 } else { 0 }
  }

  unsettled == 0
}

// Undoes the division by the trace. A variance can't be negative, but rounding can leave one that
// should be zero just below it.
inline fn variances(diagonal: Row, trace: Row) -> Row {
  claim every k in 0..lanes { result[k] >= 0.0 }

  var row = zeros
  for k in 0..lanes {
    variance = diagonal[k] * trace[k]
    row[k] = if variance > 0.0 { variance } else { 0.0 }
  }

  row
}
