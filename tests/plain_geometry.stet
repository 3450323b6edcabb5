// The plain version of `describe_patches`, for one patch. It follows the README's words, and calls
// none of the package's code.

import cavesurface { Axis, Description, Plane, PlaneName, Point }
import ./plain

// Says what's wrong with a patch's description, if anything. The label and the eigenvalues are
// taken as given, since they're checked elsewhere.
pub fn problem(found: Description, patch: [Point], station: Point) -> Text? {
  if found.label is :undecidable(_) {
    is_bare = found == Description { label: found.label, eigenvalues: found.eigenvalues }
    return if is_bare { none } else { "it's undecidable, and should have nothing more" }
  }

  center = found.center else return "it should have a center"
  size = found.eigenvalues.largest.sqrt()
  if not is_center(center, patch, size) { return "its center is wrong" }

  principal = principal_axes(plain.covariance(patch))
  if (found.axis is not none) != (found.label == :ridge) { return "only a ridge has an axis" }
  if found.axis is some(axis) and not is_axis(axis, principal[0]) {
    return "its axis should be along {principal[0]}"
  }

  values = found.eigenvalues
  is_clear = found.label == :wall and not values.smallest > values.middle / 2.0
  if (found.plane is not none) != is_clear { return "only a clear wall has a plane" }
  plane = try found.plane
  if not is_plane(plane, principal[2]) { return "its plane should be square to {principal[2]}" }
  names = names_of(plane, station, patch, principal[2], size)
  if not names.has(plane.name) { return "its name should be one of {names}" }

  // A station that's within rounding of being too near may have a normal or not.
  clearance = clearance_of(station, patch, principal[2], size)
  normal = plane.normal else {
    return if clearance.abs() < 1.0 / 30.0 + 1e-12 { none } else { "it should have a normal" }
  }

  if clearance.abs() < 1.0 / 30.0 - 1e-12 { return "it should have no normal" }
  wanted = if clearance > 0.0 { principal[2] } else { opposite(principal[2]) }
  if are_near([normal.x, normal.y, normal.z], wanted, 1e-12) {
    none
  } else {
    "its normal should be {wanted}"
  }
}

// Returns the names that a plane may have. They differ only within rounding of a boundary.
fn names_of(
  plane: Plane,
  station: Point,
  patch: [Point],
  shortest: Vector,
  size: F64,
) -> List<PlaneName> {
  match plane.normal {
    _ if plane.dip >= 45.0 => [:side]
    some(normal) if normal.z > 0.0 => [:floor]
    some(normal) if normal.z < 0.0 => [:ceiling]
    else => names_by_height(station, patch, shortest, size)
  }
}

// Applies the rule for heights twice, with rounding for a name and then against it. A station is on
// the plane within 1e-12, so the allowance there has to be smaller than the usual 1e-12. Otherwise
// even a station that's exactly on the plane could leave it unnamed.
fn names_by_height(station: Point, patch: [Point], shortest: Vector, size: F64) -> List<PlaneName> {
  if listed(station).any(value => not value.is_finite()) { return [:floor_or_ceiling] }

  rise = from_center(patch, station)[2] / size
  up = if shortest[2] > 0.0 { shortest } else { opposite(shortest) }
  [(-1e-12, 1e-13), (1e-12, -1e-13)].map(((rise_rounding, plane_rounding)) => {
    if rise.abs() < 1.0 / 30.0 + rise_rounding { return PlaneName.floor_or_ceiling }

    // With no size, this is a share of the station's distance from the center alone.
    above = clearance_of(station, patch, up, size: 0.0)
    is_on_plane = above.abs() <= 1e-12 + plane_rounding
    (name, is_seen_from_behind) = if rise > 0.0 {
      (PlaneName.floor, above < 0.0)
    } else {
      (PlaneName.ceiling, above > 0.0)
    }

    if is_seen_from_behind and not is_on_plane { :floor_or_ceiling } else { name }
  })
}

// Returns how far the station is from the plane, in the direction of `across`, as a share of the
// larger of its distance from the center and the patch's size. It's 0 if the station isn't finite.
pub fn clearance_of(station: Point, patch: [Point], across: Vector, size: F64) -> F64 {
  if listed(station).any(value => not value.is_finite()) { return 0.0 }

  // Everything is halved, since the station may be too far off for an F64 to hold the distance.
  (way, least) = (from_center(patch.map(point => halved(point)), halved(station)), size / 2.0)
  unit = max(max(way[0].abs(), way[1].abs()), max(way[2].abs(), least))
  (x, y, z) = (way[0] / unit, way[1] / unit, way[2] / unit)
  (x * across[0] + y * across[1] + z * across[2])
    / max((x * x + y * y + z * z).sqrt(), least / unit)
}

fn halved(point: Point) -> Point {
  Point { x: point.x / 2.0, y: point.y / 2.0, z: point.z / 2.0 }
}

pub type Vector = [F64; 3]

// Returns the principal axes from longest to shortest, by keeping the product of the rotations.
fn principal_axes(covariance: plain.Square) -> List<Vector> {
  var a = covariance, axes = plain.identity
  for _ in 0..8 {
    for (p, q) in [(0, 1), (0, 2), (1, 2)] {
      if a[p][q] != 0.0 {
        angle = (2.0 * a[p][q] / (a[q][q] - a[p][p])).atan() / 2.0
        (a, axes) = (plain.turned(a, p, q, angle), plain.product(axes, plain.rotation(p, q, angle)))
      }
    }
  }

  [0, 1, 2].sorted_by(i => -a[i][i]).map(i => plain.transposed(axes)[i])
}

// Returns the unit vector that goes down at this angle, on this bearing.
pub fn downward(plunge: F64, bearing: F64) -> Vector {
  (down, around) = (plunge.to_radians(), bearing.to_radians())
  [around.sin() * down.cos(), around.cos() * down.cos(), -down.sin()]
}

fn is_axis(axis: Axis, wanted: Vector) -> Bool {
  (is_level, is_vertical) = (axis.plunge <= 1e-6, axis.plunge >= 90.0 - 1e-6)
  0.0 <= axis.plunge <= 90.0
    and is_bearing(axis.trend, has_two: is_level, has_none: is_vertical)
    and are_parallel(downward(axis.plunge, axis.trend), wanted, margin(axis.plunge, axis.trend))
}

// Returns the unit vector that's square to a plane with these angles, and doesn't point down.
pub fn pole(dip: F64, dip_direction: F64) -> Vector { downward(dip - 90.0, dip_direction) }

fn is_plane(plane: Plane, shortest: Vector) -> Bool {
  // A dip within a millionth of a degree of 45 is given as 45. Right at that limit, either will do.
  measured = shortest[0].hypot(shortest[1]).atan2(shortest[2].abs()).to_degrees()
  (gap, rounding) = ((measured - 45.0).abs(), 1e-12.to_degrees())
  if gap < 1e-6 - rounding and plane.dip != 45.0 { return false }

  dip = if gap <= 1e-6 + rounding and plane.dip == 45.0 { measured } else { plane.dip }
  direction = plane.dip_direction
  0.0 <= dip <= 90.0
    and is_bearing(direction, has_two: dip >= 90.0 - 1e-6, has_none: dip <= 1e-6)
    and are_parallel(pole(dip, direction), shortest, margin(dip, direction))
}

fn is_bearing(bearing: F64, has_two: Bool, has_none: Bool) -> Bool {
  if has_none {
    bearing == 0.0
  } else {
    0.0 <= bearing < (if has_two { 180.0 } else { 360.0 }) - 1e-6
  }
}

// How far off a direction can be once it's given as angles. The rules for a bearing can turn it by
// a few millionths of a degree, and elsewhere there's only rounding.
fn margin(slope: F64, bearing: F64) -> F64 {
  if slope <= 1e-6 or slope >= 90.0 - 1e-6 or bearing == 0.0 { 3e-6.to_radians() } else { 1e-12 }
}

pub fn are_near(a: Vector, b: Vector, tolerance: F64) -> Bool {
  [0, 1, 2].all(i => a[i].is_near(b[i], tolerance))
}

pub fn are_parallel(a: Vector, b: Vector, tolerance: F64) -> Bool {
  are_near(a, b, tolerance) or are_near(a, opposite(b), tolerance)
}

fn opposite(way: Vector) -> Vector { [-way[0], -way[1], -way[2]] }

pub fn listed(point: Point) -> Vector { [point.x, point.y, point.z] }

// Returns the way from the mean of the points to `to`, without rounding that mean to a coordinate.
fn from_center(patch: [Point], to: Point) -> Vector {
  first = listed(patch[0])
  var way = [0.0; 3]
  for i in 0..3 {
    way[i] = (listed(to)[i] - first[i]) - plain.mean(patch.map(at => listed(at)[i] - first[i]))
  }

  way
}

// A center can be off by its own last digit, and by rounding in the patch's size.
fn is_center(center: Point, patch: [Point], size: F64) -> Bool {
  error = from_center(patch, center)
  [0, 1, 2].all(i => error[i].abs() <= F64.epsilon() * listed(center)[i].abs() + 1e-12 * size)
    and listed(center).all(value => value.is_finite())
}
