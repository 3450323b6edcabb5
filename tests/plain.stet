// The plain version, which takes one matrix at a time. It follows the textbook, and calls none of
// the package's code.

import cavesurface { Eigenvalues, Label, Point, Reason, Surface }

// Says what's wrong with a patch's label and eigenvalues, if anything. With a `margin`, a patch
// that's within it of a boundary between two labels may have either.
pub fn problem(found: Surface, patch: [Point], margin: F64? = none) -> Text? {
  why = reason(patch)
  values = if why is none { eigenvalues(covariance(patch)) } else { [0.0; 3] }
  if not agree(listed(found.eigenvalues), values, 1e-13) {
    return "its eigenvalues should be {values}"
  }

  if why is none and margin is some(width) and is_on_a_boundary(values, width) { return none }

  wanted: Label = if why is some(cause) { :undecidable(cause) } else { label(values) }
  if found.label == wanted { none } else { "it should be {wanted}" }
}

pub type Square = [[F64; 3]; 3]

pub const identity: Square = [[1.0, 0.0, 0.0], [0.0, 1.0, 0.0], [0.0, 0.0, 1.0]]

pub fn product(a: Square, b: Square) -> Square {
  var result = [[0.0; 3]; 3]
  for i in 0..3 {
    for j in 0..3 {
      result[i][j] = a[i][0] * b[0][j] + a[i][1] * b[1][j] + a[i][2] * b[2][j]
    }
  }

  result
}

pub fn transposed(a: Square) -> Square {
  [[a[0][0], a[1][0], a[2][0]], [a[0][1], a[1][1], a[2][1]], [a[0][2], a[1][2], a[2][2]]]
}

// Returns the matrix that turns the axes p and q by `angle`.
pub fn rotation(p: Int, q: Int, angle: F64) -> Square {
  var turn = identity
  (turn[p][p], turn[p][q]) = (angle.cos(), angle.sin())
  (turn[q][p], turn[q][q]) = (-angle.sin(), angle.cos())
  turn
}

// Returns `matrix` as it's seen after the axes p and q are turned by `angle`.
pub fn turned(matrix: Square, p: Int, q: Int, angle: F64) -> Square {
  turn = rotation(p, q, angle)
  product(transposed(turn), product(matrix, turn))
}

// Finds the points' center in one pass, and their spread around it in a second.
pub fn covariance(points: [Point]) -> Square {
  first = points[0]
  offsets = points.map(point => [point.x - first.x, point.y - first.y, point.z - first.z])
  center = [0, 1, 2].map(i => mean(offsets.map(offset => offset[i])))

  var matrix = [[0.0; 3]; 3]
  for i in 0..3 {
    for j in 0..3 {
      matrix[i][j] = mean(offsets.map(offset => (offset[i] - center[i]) * (offset[j] - center[j])))
    }
  }

  matrix
}

// Each addition's rounding is carried into the next, so that this is right for a huge patch too.
pub fn mean(values: [F64]) -> F64 {
  var total = 0.0, lost = 0.0
  for value in values {
    (before, step) = (total, value + lost)
    total += step
    lost = step - (total - before)
  }

  total / F64(values.size)
}

// Returns a symmetric matrix's eigenvalues, from largest to smallest.
pub fn eigenvalues(matrix: Square) -> [F64; 3] {
  var a = matrix
  for _ in 0..8 {
    for (p, q) in [(0, 1), (0, 2), (1, 2)] {
      if a[p][q] != 0.0 {
        a = turned(a, p, q, (2.0 * a[p][q] / (a[q][q] - a[p][p])).atan() / 2.0)
      }
    }
  }

  var diagonal = [a[0][0], a[1][1], a[2][2]]
  diagonal.sort_by(value => -value)
  diagonal
}

// Says why a patch is undecidable, if it is, by the README's table.
fn reason(patch: [Point]) -> Reason? {
  if patch.size <= 3 { return :too_few_points }

  axes = [patch.map(point => point.x), patch.map(point => point.y), patch.map(point => point.z)]
  if axes.any(axis => axis.any(value => not value.is_finite())) { return :not_finite }
  if axes.all(axis => axis.all(value => value == axis[0])) { return :no_spread }

  matrix = covariance(patch)
  if 1e-290 <= matrix[0][0] + matrix[1][1] + matrix[2][2] <= 1e290 { none } else { :out_of_range }
}

fn label(sorted: [F64; 3]) -> Label {
  match sorted.count(value => value >= sorted[0] / 10.0) {
    1 => :ridge
    2 => :wall
    else => :rubble
  }
}

// Whether an eigenvalue is within `margin` of a tenth of the largest, as a share of the largest.
pub fn is_on_a_boundary(values: [F64; 3], margin: F64) -> Bool {
  values.any(value => (value / values[0]).is_near(0.1, margin))
}

pub fn listed(values: Eigenvalues) -> [F64; 3] { [values.largest, values.middle, values.smallest] }

// Whether two lists of sorted eigenvalues differ by no more than rounding.
pub fn agree(a: [F64; 3], b: [F64; 3], tolerance: F64 = 1e-14) -> Bool {
  [0, 1, 2].all(i => a[i].is_near(b[i], tolerance * b[0]))
}
