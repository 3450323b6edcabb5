// Tests `describe_patches` on patches whose answers were worked out by hand. labeled_patches.tests
// does the same for the other call.

import cavesurface {
  Description, Eigenvalues, PlaneName, Point, Reason, StationMismatch, describe_patches,
}
import ./awkward { scaled }
import ./calls { describe }
import ./plain
import ./plain_geometry { Vector, are_near, downward, listed }

// ---- Helpers ----

fn at(x: F64, y: F64, z: F64) -> Point { Point { x, y, z } }

// A whole angle has to be right within rounding, and any other to four places.
fn is_angle(found: F64, wanted: F64) -> Bool {
  found.is_near(wanted, if wanted == wanted.round() { 1e-12 } else { 5e-5 })
}

fn has_center(found: Description, wanted: Point) -> Bool {
  found.center is some(center) and are_near(listed(center), listed(wanted), 1e-14)
}

fn has_only_a_center(found: Description) -> Bool {
  found.center is some(center)
    and found == Description { label: found.label, eigenvalues: found.eigenvalues, center }
}

fn dips(found: Description, dip: F64, direction: F64) -> Bool {
  found.plane is some(plane)
    and is_angle(plane.dip, dip)
    and is_angle(plane.dip_direction, direction)
}

fn faces(found: Description, name: PlaneName, wanted: Vector) -> Bool {
  found.plane is some(plane)
    and plane.name == name
    and plane.normal is some(normal)
    and are_near([normal.x, normal.y, normal.z], wanted, 1e-14)
}

fn has_no_normal(found: Description, name: PlaneName) -> Bool {
  found.plane is some(plane) and plane.name == name and plane.normal is none
}

// ---- Shapes and cases ----

const square: List<Point> = [
  at(0.0, 0.0, 0.0),
  at(2.0, 0.0, 0.0),
  at(0.0, 2.0, 0.0),
  at(2.0, 2.0, 0.0),
]

const cube: List<Point> = square + square.map(p => at(p.x, p.y, 2.0))

const slope: List<Point> = [
  at(0.0, 0.0, 3.0),
  at(0.0, 5.0, 3.0),
  at(4.0, 0.0, 0.0),
  at(4.0, 5.0, 0.0),
]

const face: List<Point> = [
  at(0.0, 0.0, 0.0),
  at(5.0, 0.0, 0.0),
  at(0.0, 3.0, 4.0),
  at(5.0, 3.0, 4.0),
]

const upright: List<Point> = [
  at(0.0, 0.0, 0.0),
  at(0.0, 2.0, 0.0),
  at(0.0, 0.0, 2.0),
  at(0.0, 2.0, 2.0),
]

// These lie on z = (3x + y) / 8 and z = -(5x + 8y) / 16.
const gentle: List<Point> = [
  at(0.0, 0.0, 0.0),
  at(3.0, 0.0, 1.125),
  at(0.0, 2.0, 0.25),
  at(3.0, 2.0, 1.375),
]

const skewed: List<Point> = [
  at(0.0, 1.0, -0.5),
  at(-3.0, 0.0, 0.9375),
  at(-4.0, 1.0, 0.75),
  at(-1.0, 0.0, 0.3125),
]

// Four points, each one step on from the last.
fn line(step: Vector) -> List<Point> {
  [0.0, 1.0, 2.0, 3.0].map(n => at(n * step[0], n * step[1], n * step[2]))
}

// The six points at these distances along each axis.
fn star(x: F64, y: F64, z: F64) -> List<Point> {
  [1.0, -1.0].flat_map(s => [at(s * x, 0.0, 0.0), at(0.0, s * y, 0.0), at(0.0, 0.0, s * z)])
}

// A rectangle with a corner at the origin, which has this dip and this dip direction.
fn rectangle(dip: F64, direction: F64) -> List<Point> {
  (down, level) = (downward(dip, direction), downward(0.0, direction + 90.0))
  [(0.0, 0.0), (2.0, 0.0), (0.0, 3.0), (2.0, 3.0)].map(((a, b)) => {
    at(a * down[0] + b * level[0], a * down[1] + b * level[1], a * down[2] + b * level[2])
  })
}

fn moved(patch: [Point], by: Vector) -> List<Point> {
  patch.map(p => at(p.x + by[0], p.y + by[1], p.z + by[2]))
}

// A ridge's plunge, the bearing in which it goes down, and the bearing that has to be given. It has
// two bearings if it's level, and none if it's vertical. For a wall, it's the other way around.
const bearings = [
  (30.0, 0.0, 0.0),
  (30.0, 0.9e-6, 0.9e-6),
  (30.0, 90.0, 90.0),
  (30.0, 180.0 - 0.9e-6, 180.0 - 0.9e-6),
  (30.0, 180.0, 180.0),
  (30.0, 270.0, 270.0),
  (30.0, 360.0 - 1.1e-6, 360.0 - 1.1e-6),
  (30.0, 360.0 - 0.9e-6, 0.0),
  (0.0, 70.0, 70.0),
  (0.0, 180.0 - 1.1e-6, 180.0 - 1.1e-6),
  (0.0, 180.0 - 0.9e-6, 0.0),
  (0.0, 180.0, 0.0),
  (0.0, 250.0, 70.0),
  (0.0, 360.0 - 1.1e-6, 180.0 - 1.1e-6),
  (0.0, 360.0 - 0.9e-6, 0.0),
  (0.9e-6, 250.0, 70.0),
  (1.1e-6, 250.0, 250.0),
  (90.0 - 1.1e-6, 250.0, 250.0),
  (90.0 - 0.9e-6, 250.0, 0.0),
]

// ---- Refusals ----

test "too few or too many stations are refused, unless the sizes are wrong too" {
  station = at(1.0, 1.0, 2.0)
  expect describe_patches(cube, [4, 4], [station]) fails StationMismatch.too_few_stations
  expect describe_patches(cube, [4, 4], [station; 3]) fails StationMismatch.too_many_stations
  expect describe_patches([], [0], []) fails StationMismatch.too_few_stations
  expect describe_patches([], [], [station]) fails StationMismatch.too_many_stations

  stations = List.filled(each(0..4), station)
  expect describe_patches(cube, [4, 5], stations) fails :points_missing
  expect describe_patches(cube, [4, 3], stations) fails :points_left_over
}

test "a refusal's message says which way the stations are off" {
  expect "{StationMismatch.too_few_stations}".contains("fewer stations")
  expect "{StationMismatch.too_many_stations}".contains("more stations")
}

test "a survey with no patches and no stations has no descriptions" {
  expect describe_patches([], [], []).is_empty()
}

// ---- Which parts a patch gets ----

test "rubble gets only a center, and an undecidable patch gets none" {
  points = cube + cube[2..5] + square
  found = describe_patches(points, [8, 3, 4], [at(1.0, 1.0, 2.0); 3])
  expect found.size == 3
  expect found[0].label == :rubble and has_center(found[0], at(1.0, 1.0, 1.0))
  expect has_only_a_center(found[0])
  expect found[1].label == :undecidable(:too_few_points) and found[1].center is none
  expect faces(found[2], :floor, [0.0, 0.0, 1.0])
  expect found[2] == describe(square, at(1.0, 1.0, 2.0))
}

test "each kind of undecidable patch gets only its reason, and leaves a floor beside it alone" {
  copies = List.filled(4, at(1.0, 2.0, 3.0))
  with_nan = square[..3] + [at(2.0, 2.0, F64.nan())]
  huge = scaled(square, 1e200)
  points = copies + with_nan + huge + square
  found = describe_patches(points, [0, 4, 4, 4, 4], [at(1.0, 1.0, 2.0); 5])
  expect found.size == 5

  eigenvalues = Eigenvalues { largest: 0.0, middle: 0.0, smallest: 0.0 }
  for i, reason in [Reason.too_few_points, :no_spread, :not_finite, :out_of_range] {
    expect found[i] == Description { label: :undecidable(reason), eigenvalues }
  }

  expect has_center(found[4], at(1.0, 1.0, 0.0)) and faces(found[4], :floor, [0.0, 0.0, 1.0])
}

test "a wall with no clear plane gets only its center" {
  found = describe(star(10.0, 4.0, 3.0), at(0.0, 0.0, 9.0))
  expect found.label == :wall and has_center(found, at(0.0, 0.0, 0.0)) and has_only_a_center(found)
  expect plain.agree(plain.listed(found.eigenvalues), [100.0 / 3.0, 16.0 / 3.0, 3.0])
}

test "a smallest eigenvalue of exactly half the middle one still makes a clear plane" {
  (height, is_clear) = each((1.0, true), (1.0 + 1e-12, false))
  found =
    describe(star(4.0, 1.0, height) + [at(0.0, 1.0, 0.0), at(0.0, -1.0, 0.0)], at(0.0, 0.0, 9.0))
  expect found.label == :wall and (found.plane is not none) == is_clear
}

test "four corners of a cube can be rubble, or a floor with a normal" {
  station = at(1.0, 1.0, 9.0)
  rubble =
    describe([at(0.0, 0.0, 0.0), at(2.0, 2.0, 0.0), at(2.0, 0.0, 2.0), at(0.0, 2.0, 2.0)], station)
  expect rubble.label == :rubble and plain.agree(plain.listed(rubble.eigenvalues), [1.0, 1.0, 1.0])
  expect has_center(rubble, at(1.0, 1.0, 1.0)) and has_only_a_center(rubble)

  wall =
    describe([at(0.0, 0.0, 0.0), at(2.0, 0.0, 0.0), at(0.0, 2.0, 0.0), at(2.0, 2.0, 2.0)], station)
  expect wall.label == :wall and dips(wall, 39.9875, 225.0)
  expect are_near(plain.listed(wall.eigenvalues), [1.5931, 1.0, 0.1569], 5e-5)
  expect wall.plane is some(plane)
    and plane.name == :floor
    and plane.normal is some(normal)
    and are_near([normal.x, normal.y, normal.z], [-0.4544, -0.4544, 0.7662], 5e-5)
}

// ---- Centers, and which points count ----

test "a square has its label, its eigenvalues and its center" {
  found = describe(square, at(1.0, 1.0, 2.0))
  expect found.label == :wall and plain.listed(found.eigenvalues) == [1.0, 1.0, 0.0]
  expect has_center(found, at(1.0, 1.0, 0.0))
}

test "copies of a point count toward the center" {
  patch = [at(0.0, 0.0, 0.0), at(0.0, 0.0, 0.0), at(2.0, 0.0, 0.0), at(0.0, 2.0, 0.0)]
  found = describe(patch, at(0.0, 0.0, 3.0))
  expect found.label == :wall and plain.agree(plain.listed(found.eigenvalues), [1.0, 0.5, 0.0])
  expect has_center(found, at(0.5, 0.5, 0.0))
  expect dips(found, 0.0, 0.0) and faces(found, :floor, [0.0, 0.0, 1.0])
}

test "a far point counts the same whether it comes first or last" {
  var patch = List.filled(25, at(0.0, 0.0, 0.0))
  patch[each(0, 24)] = at(0.0, 30.0, 40.0)
  found = describe(patch, at(1.0, 1.0, 2.0))
  expect found.label == :ridge and plain.agree(plain.listed(found.eigenvalues), [96.0, 0.0, 0.0])
  expect has_center(found, at(0.0, 1.2, 1.6))
  expect found.axis is some(axis) and is_angle(axis.plunge, 53.1301) and is_angle(axis.trend, 180.0)
}

test "every point counts, so one stray shot turns a floor into rubble or a ridge" {
  grid: List<Point> = List.filled_by(36, i => at(0.1 * F64(i % 6), 0.1 * F64(i / 6), 0.0))
  station = at(0.25, 0.25, 1.5)
  expect faces(describe(grid, station), :floor, [0.0, 0.0, 1.0])
  expect describe(grid + [station], station).label == :rubble

  found = describe(grid + [at(4.0, 0.25, 0.0)], station)
  expect found.label == :ridge
  expect found.axis is some(axis) and is_angle(axis.plunge, 0.0) and is_angle(axis.trend, 90.0)
}

// ---- Plunges, dips and bearings ----

test "a ridge gets its plunge and its trend, from any station" {
  (step, plunge, trend) = each(
    ([3.0, 4.0, 5.0], 45.0, 216.8699),
    ([-1.0, 1.0, 0.0], 0.0, 135.0),
    ([0.0, 0.0, 1.0], 90.0, 0.0),
  )

  found = describe(line(step), each(at(0.0, 0.0, 0.0), at(5.0, -7.0, 2.0), at(F64.nan(), 0.0, 0.0)))
  expect found.label == :ridge
    and has_center(found, at(1.5 * step[0], 1.5 * step[1], 1.5 * step[2]))
  expect found.axis is some(axis) and is_angle(axis.plunge, plunge) and is_angle(axis.trend, trend)
  expect found.plane is none
}

test "a ridge's trend follows the rules for level, vertical and nearly north" {
  (plunge, trend, wanted) = each(bearings)
  (down, sign) = (downward(plunge, trend), each(1.0, -1.0))
  found = describe(line([sign * down[0], sign * down[1], sign * down[2]]), at(0.0, 0.0, 0.0))
  expect found.axis is some(axis)
    and axis.plunge.is_near(plunge, 1e-12)
    and axis.trend.is_near(wanted, 1e-12)
}

test "a ridge along north has angles of plain zero, and not minus zero" {
  found = describe(line([each(0.0, -0.0), each(1.0, -1.0), each(0.0, -0.0)]), at(0.0, 0.0, 0.0))
  expect found.axis is some(axis) and axis.plunge.bits() == 0 and axis.trend.bits() == 0
}

test "a wall gets its center, its dip and its dip direction, from any station" {
  (patch, center, dip, direction) = each(
    (square, at(1.0, 1.0, 0.0), 0.0, 0.0),
    (slope, at(2.0, 2.5, 1.5), 36.8699, 90.0),
    (face, at(2.5, 1.5, 2.0), 53.1301, 180.0),
    (upright, at(0.0, 1.0, 1.0), 90.0, 90.0),
    (star(10.0, 4.0, 2.0), at(0.0, 0.0, 0.0), 0.0, 0.0),
  )

  found = describe(patch, each(at(2.0, 2.5, 5.0), at(2.0, 2.5, -5.0), at(F64.nan(), 0.0, 0.0)))
  expect found.label == :wall and has_center(found, center) and found.axis is none
  expect dips(found, dip, direction)
}

// A wall that's nearly level leans very little, so rounding turns its bearing much further.
test "a wall's dip direction follows the rules for level, vertical and nearly north" {
  (plunge, direction, wanted) = each(bearings)
  dip = 90.0 - plunge
  expect describe(rectangle(dip, direction), at(0.0, 0.0, 0.0)).plane is some(plane)
    and plane.dip.is_near(dip, 1e-12)
    and plane.dip_direction.is_near(wanted, if 1e-6 < dip < 1.0 { 1e-6 } else { 1e-12 })
}

// ---- A slope of 45 degrees ----

test "a wall becomes a side a millionth of a degree under 45, and is given as 45 that far each way" {
  (dip, name, given) = each(
    (45.0 - 1e-6 - 1e-9, PlaneName.floor, 45.0 - 1e-6 - 1e-9),
    (45.0 - 1e-6 + 1e-9, PlaneName.side, 45.0),
    (45.0 - 1e-9, PlaneName.side, 45.0),
    (45.0 + 1e-9, PlaneName.side, 45.0),
    (45.0 + 1e-6 - 1e-9, PlaneName.side, 45.0),
    (45.0 + 1e-6 + 1e-9, PlaneName.side, 45.0 + 1e-6 + 1e-9),
  )

  found = describe(rectangle(dip, each(0.0, 100.0, 225.0)), at(0.0, 0.0, 9.0))
  expect found.plane is some(plane) and plane.name == name and plane.dip.is_near(given, 1e-12)
}

test "a dip that's a hair under 45 is given as 45, and its normal stays as measured" {
  (height, name, dip, margin) =
    each((0.99999999, PlaneName.side, 45.0, 0.0), (0.9999999, PlaneName.floor, 44.9999971, 5e-8))

  ramp: List<Point> = [
    at(0.0, 0.0, 0.0),
    at(1.0, 0.0, 0.0),
    at(0.0, 1.0, height),
    at(1.0, 1.0, height),
  ]
  (found, length) = (describe(ramp, at(0.0, 0.0, 5.0)), 1.0.hypot(height))
  expect found.plane is some(plane) and plane.dip.is_near(dip, margin)
  expect faces(found, name, [0.0, -height / length, 1.0 / length])
}

test "a ramp that rises one in one is a side" {
  (run, width, way) = (F64(each(3..8)), F64(each(4..9)), each(1.0, -1.0))
  ramp: List<Point> = [
    at(0.0, 0.0, 0.0),
    at(0.0, width, 0.0),
    at(way * run, 0.0, run),
    at(way * run, width, run),
  ]
  for patch in [ramp, ramp.map(p => at(p.y, p.x, p.z))] {
    expect describe(patch, at(0.0, 0.0, 9.0)).plane is some(plane)
      and plane.name == :side
      and plane.dip == 45.0
  }
}

test "any points that lie exactly on a ramp of one in one make a side" (places: List<(i8, i8)>) {
  ramp = places.map(
    ((a, b)) => at(F64(3 * Int(a) - 4 * Int(b)), F64(4 * Int(a) + 3 * Int(b)), 5.0 * F64(a))
  )
  if describe(ramp, at(0.0, 0.0, 9.0)).plane is some(plane) { expect plane.name == :side }
}

test "a ramp of one in one at map coordinates is a side that dips exactly 45" {
  (north, height) = each((5_123_456.7, 0.7), (5_123_456.6, 0.6))
  ramp = [(5_123_456.0, 0.0), (north, height)].flat_map(((y, z)) => [
    at(412_345.0, y, z),
    at(412_346.0, y, z),
  ])
  expect describe(ramp, at(412_345.0, 5_123_456.0, 5.0)).plane is some(plane)
    and plane.name == :side
    and plane.dip == 45.0
    and is_angle(plane.dip_direction, 180.0)
}

test "a plunge is never given as 45 for being near it" {
  found = describe(line([0.0, 1.0, -0.99999999]), at(1.0, 1.0, 2.0))
  expect found.label == :ridge
  expect found.axis is some(axis) and axis.plunge.is_near(44.9999997, 5e-8) and axis.trend == 0.0
}

// ---- Normals, and the names that go by them ----

test "a level wall is a floor from above and a ceiling from below" {
  for station in [at(1.0, 1.0, 2.0), at(30.0, 1.0, 1.0), at(1.0, 1.0, 0.04)] {
    expect faces(describe(square, station), :floor, [0.0, 0.0, 1.0])
  }

  expect faces(describe(square, at(1.0, 1.0, -2.0)), :ceiling, [0.0, 0.0, -1.0])
  expect faces(describe(star(10.0, 4.0, 2.0), at(0.0, 0.0, 9.0)), :floor, [0.0, 0.0, 1.0])
}

test "a slope is a floor or a ceiling, and moving it changes only its center" {
  (height, name, normal) =
    each((5.0, PlaneName.floor, [0.6, 0.0, 0.8]), (-5.0, PlaneName.ceiling, [-0.6, 0.0, -0.8]))

  found = describe(slope, at(2.0, 2.5, height))
  expect faces(found, name, normal)

  far = describe(
    moved(slope, [412_345.0, 5_123_456.0, 830.0]),
    at(412_347.0, 5_123_458.5, 830.0 + height),
  )
  expect far == Description { ..found, center: at(412_347.0, 5_123_458.5, 831.5) }
}

test "a slope that's square to no axis has opposite normals from above and from below" {
  (sign, name) = each((1.0, PlaneName.floor), (-1.0, PlaneName.ceiling))
  patch = [at(0.0, 0.0, 0.0), at(3.0, 0.0, -1.0), at(0.0, 2.0, -1.0), at(3.0, 2.0, -2.0)]
  found = describe(patch, at(0.0, 0.0, sign * 7.0))
  expect has_center(found, at(1.5, 1.0, -1.0)) and dips(found, 31.0027, 33.6901)
  expect faces(found, name, [sign * 2.0 / 7.0, sign * 3.0 / 7.0, sign * 6.0 / 7.0])
}

test "a steep wall is a side, with or without a normal" {
  expect faces(describe(face, at(2.5, -5.0, 2.0)), :side, [0.0, -0.8, 0.6])
  expect faces(describe(face, at(2.5, 9.0, 2.0)), :side, [0.0, 0.8, -0.6])
  expect has_no_normal(describe(face, at(F64.nan(), 0.0, 0.0)), :side)
  expect faces(describe(upright, at(-3.0, 1.0, 1.0)), :side, [-1.0, 0.0, 0.0])
}

test "a steep wall is a side where it overhangs, and from its own center" {
  patch = [at(0.0, 0.0, 0.0), at(6.0, 8.0, 0.0), at(4.0, -3.0, 12.0), at(10.0, 5.0, 12.0)]
  found = describe(patch, at(20.0, -10.0, 6.0))
  expect plain.agree(plain.listed(found.eigenvalues), [42.25, 25.0, 0.0])
  expect has_center(found, at(5.0, 2.5, 6.0)) and dips(found, 67.3801, 306.8699)
  expect faces(found, :side, [48.0 / 65.0, -36.0 / 65.0, -25.0 / 65.0])
  expect has_no_normal(describe(patch, at(5.0, 2.5, 6.0)), :side)
}

test "a normal has plain zeros, and not minus zeros" {
  found = describe(square, at(1.0, 1.0, each(2.0, -2.0)))
  expect found.plane?.normal is some(normal) and normal.x.bits() == 0 and normal.y.bits() == 0
}

test "a station's side is told at any scale, and however far off it is" {
  size = each(1e-144, 1.0, 1e144)
  patch = scaled(square, size)
  (far, name) = each(
    (2.0 * size, PlaneName.floor_or_ceiling),
    (1e160, PlaneName.floor),
    (F64.max_value(), PlaneName.floor),
  )

  expect faces(describe(patch, at(far, -far, far)), :floor, [0.0, 0.0, 1.0])
  expect faces(describe(patch, at(far, far, -far)), :ceiling, [0.0, 0.0, -1.0])
  expect has_no_normal(describe(patch, at(far, far, far / 100.0)), name)
}

test "a patch and its station can be at opposite ends of an F64's range" {
  end = F64.max_value()
  found = describe(moved(square, [0.0, 0.0, -end]), at(end, -end, end))
  expect has_center(found, at(1.0, 1.0, -end)) and faces(found, :floor, [0.0, 0.0, 1.0])
}

// Only whole numbers fit at 2^52, so the center is rounded to a place that's off the plane.
test "a patch as small as the last digit of its coordinates still faces its station" {
  tiny = [at(0.0, 0.0, 0.0), at(0.0, 2.0, 0.0), at(3.0, 0.0, 1.0), at(3.0, 2.0, 1.0)]
  far = 2.0.powi(52)
  (x, z) = (F64(each(0..4)), F64(each(0..2)))
  found = describe(moved(tiny, [far, far, far]), at(far + x, far + 1.0, far + z))
  expect found.plane is not none and found.plane == describe(tiny, at(x, 1.0, z)).plane
}

// ---- A station that's too near for a normal ----

test "a station that's too near the plane, or isn't finite, gives no normal" {
  bad = each(F64.nan(), F64.infinity(), -F64.infinity())
  near = [at(1.0, 1.0, 0.03), at(1.0, 1.0, -0.03), at(1.0, 1.0, 0.0)]
  for station in near[..] + [at(bad, 1.0, 2.0), at(1.0, bad, 2.0), at(1.0, 1.0, bad)] {
    expect has_no_normal(describe(square, station), :floor_or_ceiling)
  }
}

test "a station that's exactly a thirtieth of the patch's size away isn't too near" {
  wide = scaled(square, 30.0)
  expect faces(describe(wide, at(30.0, 30.0, 1.0)), :floor, [0.0, 0.0, 1.0])
  expect has_no_normal(describe(wide, at(30.0, 30.0, 1.0.nextafter(0.0))), :floor_or_ceiling)
}

// ---- Names that go by height ----

test "a level wall that's seen edge on is named by its station's height, wherever it is" {
  (station, name) = each(
    (at(32.0, 1.0, 1.0), PlaneName.floor),
    (at(32.0, 1.0, -1.0), PlaneName.ceiling),
    (at(100.0, 1.0, 0.04), PlaneName.floor),
    (at(100.0, 1.0, -0.04), PlaneName.ceiling),
    (at(100.0, 1.0, 0.03), PlaneName.floor_or_ceiling),
    (at(100.0, 1.0, -0.03), PlaneName.floor_or_ceiling),
  )

  place = each([0.0, 0.0, 0.0], [412_345.0, 5_123_456.0, -830.0])
  expect has_no_normal(describe(moved(square, place), moved([station], place)[0]), name)
}

test "a height of exactly a thirtieth of the patch's size is enough, at any scale and distance" {
  (sign, name) = each((1.0, PlaneName.floor), (-1.0, PlaneName.ceiling))
  unit = 2.0.powi(each(-480, 0, 470))
  wide = scaled(square, 30.0 * unit)
  (far, height) = (each(100.0 * unit, 1e160, F64.max_value()), sign * unit)
  expect has_no_normal(describe(wide, at(far, -far, height)), name)
  expect has_no_normal(describe(wide, at(far, -far, height.nextafter(0.0))), :floor_or_ceiling)
}

test "a slope that's seen from along its level line is named by its station's height" {
  expect has_no_normal(describe(slope, at(2.0, 102.5, 2.5)), :floor)
  expect has_no_normal(describe(slope, at(2.0, 102.5, 0.5)), :ceiling)
}

test "height doesn't name a side, or a wall with no clear plane" {
  expect has_no_normal(describe(face, at(102.5, 1.5, 3.0)), :side)

  unclear = describe(star(10.0, 4.0, 3.0), at(400.0, 0.0, 9.0))
  expect unclear.label == :wall and has_only_a_center(unclear)
}

// The slope's plane goes through (-38, 2.5, 31.5) and (42, 2.5, -28.5).
test "height names a slope unless its station is on the wrong side of the plane" {
  gap = each(1e-9, 0.5)
  expect has_no_normal(describe(slope, at(-38.0, 2.5, 31.5 + gap)), :floor)
  expect has_no_normal(describe(slope, at(-38.0, 2.5, 31.5 - gap)), :floor_or_ceiling)
  expect has_no_normal(describe(slope, at(42.0, 2.5, -28.5 - gap)), :ceiling)
  expect has_no_normal(describe(slope, at(42.0, 2.5, -28.5 + gap)), :floor_or_ceiling)
}

test "a far patch that tilts away is a ceiling below its station, or unnamed if it tilts less" {
  origin = at(0.0, 0.0, 0.0)
  length = 1.0.hypot(0.06)
  steeper = [-0.5, 0.5].flat_map(y => [at(9.5, y, -0.17), at(10.5, y, -0.23)])
  expect faces(describe(steeper, origin), :ceiling, [-0.06 / length, 0.0, -1.0 / length])

  gentler = [-0.5, 0.5].flat_map(y => [at(9.5, y, -0.185), at(10.5, y, -0.215)])
  expect has_no_normal(describe(gentler, origin), :floor_or_ceiling)
}

// ---- A station that's on the plane ----

test "a station that's right on a slope's plane names it by height" (steps: i8, along: i8) {
  station = at(2.0 - 4.0 * F64(steps), F64(along), 1.5 + 3.0 * F64(steps))
  name: PlaneName = if steps > 0 {
    :floor
  } else if steps < 0 {
    :ceiling
  } else {
    :floor_or_ceiling
  }

  expect has_no_normal(describe(slope, station), name)
}

test "a station that's on a slope's plane, far along it, names it by height" {
  expect has_no_normal(describe(gentle, at(537.0, -1606.0, 0.625)), :ceiling)
  expect has_no_normal(describe(skewed, at(797.0, -499.0, 0.4375)), :floor)
}

test "a far station that's a little off a slope's plane is on that side of it" {
  expect has_no_normal(describe(gentle, at(537.0, -1606.0, 0.624)), :ceiling)
  expect has_no_normal(describe(gentle, at(537.0, -1606.0, 0.626)), :floor_or_ceiling)
  expect has_no_normal(describe(slope, at(-38.0, 2.5, 31.0)), :floor_or_ceiling)
}

// The station is 3 higher or lower than the center, and `gap` behind the plane.
test "a station is on the plane up to 1e-12 of its distance from the center, at any scale" {
  (sign, name) = each((1.0, PlaneName.floor), (-1.0, PlaneName.ceiling))
  (share, wanted) = each((0.99e-12, name), (1.01e-12, PlaneName.floor_or_ceiling))
  (unit, along) = (2.0.powi(each(-480, 0, 478)), each(0.0, 1e6, 1e12))
  gap = share * along.hypot(5.0)
  (x, y, z) = (2.0 - sign * (4.0 + gap / 0.6), 2.5 + along, 1.5 + sign * 3.0)
  patch = scaled(slope, unit)
  expect has_no_normal(describe(patch, at(unit * x, unit * y, unit * z)), wanted)
}
