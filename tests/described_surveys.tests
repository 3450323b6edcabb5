// Tests `describe_patches` on generated surveys.

import cavesurface { Description, PlaneName, Point, describe_patches, label_patches }
import random { Rng }
import /examples/made_up { Placement }
import ./awkward
import ./calls { describe, description_problem }
import ./plain
import ./plain_geometry { Vector, are_near, are_parallel, downward, listed, pole }

// ---- Helpers ----

fn check(patches: [List<Point>], stations: [Point]) {
  points = patches.flatten()
  sizes: List<Size> = patches.map(patch => patch.size)
  (found, labeled) = (describe_patches(points, sizes, stations), label_patches(points, sizes))
  expect found.size == patches.size
  for i, patch in patches {
    expect description_problem(found[i], labeled[i], patch, stations[i]) == none
  }
}

// Returns which way a direction points once it's been placed.
fn turned(way: Vector, placement: Placement) -> Vector {
  from = placement.apply(Point { x: 0.0, y: 0.0, z: 0.0 })
  to = placement.apply(Point { x: 1e9 * way[0], y: 1e9 * way[1], z: 1e9 * way[2] })
  [(to.x - from.x) / 1e9, (to.y - from.y) / 1e9, (to.z - from.z) / 1e9]
}

// Whether the patch is within a millionth of a boundary between two labels, of having no clear
// plane, or of its station being too near.
fn is_on_a_boundary(found: Description, patch: [Point], station: Point) -> Bool {
  values = found.eigenvalues
  plain.is_on_a_boundary(plain.listed(values), 1e-6)
    or (values.smallest / values.middle).is_near(0.5, 1e-6)
    or found.plane is some(plane)
      and plain_geometry.clearance_of(
        station,
        patch,
        pole(plane.dip, plane.dip_direction),
        values.largest.sqrt(),
      )
        .abs()
        .is_near(1.0 / 30.0, 1e-6)
}

// Returns the names of a patch of floor and of the roof over it, up to 10 m along a crawl that's
// 0.4 m high and rises to the east by this grade. The station is half way up.
fn names_in_crawl(grade: F64, edit rng: Rng) -> List<PlaneName?> {
  station = Point { x: 412_345.0, y: 5_123_456.0, z: -830.0 }
  distance = 20.0 * rng.float() - 10.0
  [-0.2, 0.2].map(height => {
    patch = List.filled_by(36, i => {
      east = distance + 0.1 * (F64(i % 6) + rng.float())
      north = 0.1 * (F64(i / 6) + rng.float())
      Point { x: station.x + east, y: station.y + north, z: station.z + grade * east + height }
    })

    describe(patch, station).plane?.name
  })
}

// Returns a place on the map, in whole centimeters. Northings go up to 10,000 km.
fn map_place(edit rng: Rng) -> [Int; 3] {
  [rng.below(100_000_000), rng.below(1_000_000_000), rng.between(-200_000, 500_000)]
}

// The level steps that are a whole number long, with their lengths.
const whole_steps = [(1, 0, 1), (0, 1, 1), (3, 4, 5), (4, 3, 5), (5, 12, 13), (12, 5, 13)]

// Returns a point that's `lift` over the plane that has this gradient and goes through the origin.
fn over(gradient: (F64, F64), x: Int, y: Int, lift: F64 = 0.0) -> Point {
  Point { x: F64(x), y: F64(y), z: gradient.0 * F64(x) + gradient.1 * F64(y) + lift }
}

// ---- Agreeing with the plain version ----

test "any mix of awkward patches and stations is described rightly" (count: u8, seed: u64) {
  var rng = random.new(seed)
  patches = List.filled_by(count % 64, _ => awkward.any_patch(rng.between(4, 60), edit rng))
  check(patches, patches.map(patch => awkward.station(patch, edit rng)))
}

test "a large patch of any kind is described rightly" (kind: awkward.Kind, seed: u64) {
  var rng = random.new(seed)
  patch = awkward.patch(kind, rng.between(60, 3000), edit rng)
  check([patch], [awkward.station(patch, edit rng)])
}

test "whatever the coordinates, a patch is described rightly" (sights: List<(List<Point>, Point)>) {
  check(sights.map(sight => sight.0), sights.map(sight => sight.1))
}

// ---- Moving and turning ----

// Moving a point to coordinates in the millions rounds it by about 1e-9, hence the margins.
test "moving and turning a patch with its station carries its whole answer along" (seed: u64) {
  var rng = random.new(seed)
  for _ in 0..20 {
    (patch, station) = (awkward.cloud(rng.between(4, 60), edit rng), awkward.cloud(1, edit rng)[0])
    placement = Placement.random(edit rng)
    before = describe(patch, station)
    after = describe(patch.map(point => placement.apply(point)), placement.apply(station))
    expect before.center is some(a)
      and after.center is some(b)
      and are_near(listed(placement.apply(a)), listed(b), 1e-8)
    if is_on_a_boundary(before, patch, station) { continue }

    expect (before.axis is none) == (after.axis is none)
    if before.axis is some(a) and after.axis is some(b) {
      carried = turned(downward(a.plunge, a.trend), placement)
      expect are_parallel(carried, downward(b.plunge, b.trend), 1e-6)
    }

    expect (before.plane is none) == (after.plane is none)
    if before.plane is some(a) and after.plane is some(b) {
      carried = turned(pole(a.dip, a.dip_direction), placement)
      expect are_parallel(carried, pole(b.dip, b.dip_direction), 1e-6)
      expect (a.normal is none) == (b.normal is none)
      if a.normal is some(m) and b.normal is some(n) {
        expect are_near(turned([m.x, m.y, m.z], placement), [n.x, n.y, n.z], 1e-6)
      }
    }
  }
}

// ---- A slope of 45 degrees ----

test "a ramp of one in one that's 10 cm across or more is a side, anywhere on the map" (seed: u64) {
  var rng = random.new(seed)
  for (east, north, length) in whole_steps {
    (place, sign) = (map_place(edit rng), [1, -1][rng.below(2)])
    (steps, side) = (10.ceil_div(length) + rng.below([1, 30][rng.below(2)]), rng.between(2, 6))
    ramp = List.filled_by(side * side, i => {
      (up, along) = (steps * (i % side), steps * (i / side))
      Point {
        x: F64(place[0] + east * up - north * along) / 100.0,
        y: F64(place[1] + north * up + east * along) / 100.0,
        z: F64(place[2] + sign * length * up) / 100.0,
      }
    })

    expect describe(ramp, awkward.station(ramp, edit rng)).plane is some(plane)
      and plane.name == :side
      and plane.dip == 45.0
  }
}

test "walls and ridges within a few millionths of a degree of 45 are described rightly" (
  seed: u64,
) {
  var rng = random.new(seed)
  patches = List.filled_by(20, i => {
    (slope, bearing) = (45.0 + 1e-6 * rng.normal(), 360.0 * rng.float())
    (down, level) = (downward(slope, bearing), downward(0.0, bearing + 90.0))
    width = if i % 2 == 0 { 1.0 } else { 0.0 }
    List.filled_by(rng.between(4, 40), _ => {
      (a, b) = (rng.normal(), width * rng.normal())
      Point { x: a * down[0] + b * level[0], y: a * down[1] + b * level[1], z: a * down[2] }
    })
  })

  check(patches, patches.map(patch => awkward.station(patch, edit rng)))
}

// ---- Floors and ceilings ----

// The ground's height is known everywhere, so this needs no axes and no normals.
test "ground that's seen from above is never a ceiling, nor from below a floor" (seed: u64) {
  var rng = random.new(seed)
  for _ in 0..20 {
    (east, north) = (rng.normal(), rng.normal())
    patch = awkward.cloud(rng.between(4, 60), edit rng)
      .map(p => { Point { ..p, z: east * p.x + north * p.y } })

    station = Point { x: 5.0 * rng.normal(), y: 5.0 * rng.normal(), z: 5.0 * rng.normal() }
    is_above = station.z > east * station.x + north * station.y
    expect describe(patch, station).plane?.name != if is_above { :ceiling } else { :floor }
  }
}

test "every patch of a level crawl is told to be its floor or its ceiling" (seed: u64) {
  var rng = random.new(seed)
  for _ in 0..10 { expect names_in_crawl(0.0, edit rng) == [:floor, :ceiling] }
}

test "a sloping crawl's floor is never a ceiling, nor its roof a floor" (seed: u64) {
  var rng = random.new(seed)
  for grade in [0.03, -0.03, 0.1, -0.1, 0.9, -0.9] {
    names = names_in_crawl(grade, edit rng)
    expect names[0] is some(:floor | :floor_or_ceiling)
    expect names[1] is some(:ceiling | :floor_or_ceiling)
  }
}

// An F64 holds all these coordinates exactly, so it's known which side the station is on, however
// far it is along the plane's level line.
test "height names any slope that its station is on, and none that it's behind" (seed: u64) {
  var rng = random.new(seed)
  for _ in 0..20 {
    (east, north) = (rng.between(-11, 11), rng.between(-11, 11))
    gradient = (F64(east) / 16.0, F64(north) / 16.0)
    patch = List.filled_by(rng.between(4, 40), _ => over(gradient, rng.below(9), rng.below(9)))

    along = 1000 + rng.below(1 << rng.below(27))
    (x, y) = (north * along + rng.between(-20, 20), -east * along + rng.between(-20, 20))
    for lift in [0.0, 1.0 / 256.0, -1.0 / 256.0] {
      station = over(gradient, x, y, lift)
      found = describe(patch, station)
      (plane, center) = (found.plane else continue, found.center else continue)
      (rise, least) = (station.z - center.z, found.eigenvalues.largest.sqrt() / 30.0)
      if rise.abs() < 1.001 * least { continue }

      name: PlaneName = if rise * lift < 0.0 {
        :floor_or_ceiling
      } else if rise > 0.0 {
        :floor
      } else {
        :ceiling
      }

      expect plane.name == name and plane.normal is none
    }
  }
}
