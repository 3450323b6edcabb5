// Forms a patch's covariance matrix, with one point in each vector lane.

import ./jacobi { Matrix }

// A survey point. All three coordinates have to be in the same unit.
pub data Point { x: F64, y: F64, z: F64 }

// How many points are added at a time.
const width = 4

type Row = [F64; width]

const zeros: Row = [0.0; width]

// Returns the mean product of each pair of coordinates, as measured from the points' center. It's
// exactly zero if all the points are the same, and has a NaN on its diagonal if one isn't finite.
pub inline fn covariance(points: [Point]) -> Matrix {
  require points.size >= width

  // Survey coordinates can be millions of times a patch's size, and their squares would drown its
  // spread. Measuring from one of its own points avoids that, and needs only one pass.
  first = points[0]
  (matrix, center) = spread_around(points, first)

  // If that point was a stray, far from the rest, digits were lost all the same.
  if center.x * center.x + center.y * center.y + center.z * center.z > 16.0 * matrix.trace() {
    nearer = Point { x: first.x + center.x, y: first.y + center.y, z: first.z + center.z }
    return spread_around(points, nearer).0
  }

  matrix
}

// Returns the covariance matrix, and where the points' center is as measured from `origin`.
inline fn spread_around(points: [Point], origin: Point) -> (Matrix, Point) {
  require points.size >= width

  var sums = Sums {}, done: Size = 0
  while done + width < points.size {
    sums.add(offsets(points, done, origin))
    done += width
  }

  // The last row ends at the last point, so it may overlap those that were already added.
  last = points.size - width
  sums.add(offsets(points, last, origin).without_first(done - last))

  share = 1.0 / F64(points.size)
  center = Point { x: total(sums.x) * share, y: total(sums.y) * share, z: total(sums.z) * share }
  matrix = Matrix {
    xx: total(sums.xx) * share - center.x * center.x,
    yy: total(sums.yy) * share - center.y * center.y,
    zz: total(sums.zz) * share - center.z * center.z,
    xy: total(sums.xy) * share - center.x * center.y,
    xz: total(sums.xz) * share - center.x * center.z,
    yz: total(sums.yz) * share - center.y * center.z,
  }

  (matrix, center)
}

// A row of points, as measured from an origin.
type Offsets { x: Row = zeros, y: Row = zeros, z: Row = zeros }

inline fn offsets(points: [Point], start: Size, origin: Point) -> Offsets {
  require start + width <= points.size

  var row = Offsets {}
  for k in 0..width {
    row.x[k] = points[start + k].x - origin.x
    row.y[k] = points[start + k].y - origin.y
    row.z[k] = points[start + k].z - origin.z
  }

  row
}

// Puts the first `count` points at the origin, where they add nothing to any sum.
inline fn Offsets.without_first(self, count: Int) -> Offsets {
  var row = Offsets {}
  for k in 0..width {
    row.x[k] = if k < count { 0.0 } else { @x[k] }
    row.y[k] = if k < count { 0.0 } else { @y[k] }
    row.z[k] = if k < count { 0.0 } else { @z[k] }
  }

  row
}

// Each lane's running totals of the offsets and of their products.
type Sums {
  x: Row = zeros,
  y: Row = zeros,
  z: Row = zeros,
  xx: Row = zeros,
  yy: Row = zeros,
  zz: Row = zeros,
  xy: Row = zeros,
  xz: Row = zeros,
  yz: Row = zeros,
}

inline fn Sums.add(edit self, row: Offsets) {
  for k in 0..width {
    (x, y, z) = (row.x[k], row.y[k], row.z[k])
    @x[k] += x
    @y[k] += y
    @z[k] += z
    @xx[k] += x * x
    @yy[k] += y * y
    @zz[k] += z * z
    @xy[k] += x * y
    @xz[k] += x * z
    @yz[k] += y * z
  }
}

inline fn total(row: Row) -> F64 { (row[0] + row[2]) + (row[1] + row[3]) }
