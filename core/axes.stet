// Finds a patch's principal axes, and says which way one points as a surveyor would. Angles are in
// degrees, x is east, y is north and z is up.

import vectors { Vec3, vec3 }

// Returns a unit vector along the principal axis that has this eigenvalue. That has to be well
// apart from the other two, or no one axis has it. A ridge's largest is, and so is the smallest of
// a wall with a clear plane, by at least a twentieth of the largest.
pub fn principal_axis(covariance: [Vec3<F64>; 3], eigenvalue: F64, largest: F64) -> Vec3<F64> {
  // With the eigenvalue taken off the diagonal, every row is square to the axis. They're scaled so
  // that their products can't overflow or vanish.
  scale = 1.0 / largest
  x = (covariance[0] - vec3(eigenvalue, 0.0, 0.0)).scale(scale)
  y = (covariance[1] - vec3(0.0, eigenvalue, 0.0)).scale(scale)
  z = (covariance[2] - vec3(0.0, 0.0, eigenvalue)).scale(scale)

  // Two of the rows may be parallel, so the longest cross product is the one to trust.
  axis = longer(longer(x.cross(y), y.cross(z)), z.cross(x))
  length = axis.length()
  axis.map(part => part / length)
}

fn longer(a: Vec3<F64>, b: Vec3<F64>) -> Vec3<F64> {
  if b.length_squared() > a.length_squared() { b } else { a }
}

// A slope that's this close to level or to vertical counts as that, a dip that's this close to
// `side_dip` is given as exactly that, and a bearing that's this close below the end of its range
// counts as 0.
const tolerance = 1e-6

// A plane that dips this much or more is a side.
const side_dip = 45.0

// How steep an axis is, from 0 (level) to 90, and the bearing in which it goes down.
pub data Axis { plunge: F64, trend: F64 }

// `along` is a unit vector, and may point either way.
pub fn Axis.of(along: Vec3<F64>) -> Axis {
  down = if along.z > 0.0 { -along } else { along }
  plunge = down.z.abs().atan2(down.xy().length()).to_degrees()
  if is_vertical(plunge) { return Axis { plunge, trend: 0.0 } }

  Axis { plunge, trend: bearing(down, if is_level(plunge) { 180.0 } else { 360.0 }) }
}

// Returns the dip and the dip direction of the plane that's square to this unit vector.
pub fn dip_of(pole: Vec3<F64>) -> (F64, F64) {
  // The pole that points up leans toward the steepest way down.
  up = upward(pole)
  measured = up.xy().length().atan2(up.z.abs()).to_degrees()

  // Rounding to map coordinates can tilt a ramp of one in one either way, and it has to be a side.
  dip = if measured.is_near(side_dip, tolerance) { side_dip } else { measured }
  if is_level(dip) { return (dip, 0.0) }

  (dip, bearing(up, if is_vertical(dip) { 180.0 } else { 360.0 }))
}

pub fn upward(pole: Vec3<F64>) -> Vec3<F64> {
  if pole.z < 0.0 { -pole } else { pole }
}

pub fn is_side(dip: F64) -> Bool { dip >= side_dip }

fn is_level(slope: F64) -> Bool { slope <= tolerance }

fn is_vertical(slope: F64) -> Bool { slope >= 90.0 - tolerance }

// Returns the angle clockwise from north, from 0 up to `limit`. That's 360, or 180 if the opposite
// bearing is just as right.
fn bearing(toward: Vec3<F64>, limit: F64) -> F64 {
  angle = toward.x.atan2(toward.y).to_degrees().floor_mod(limit)
  if 0.0 < angle < limit - tolerance { angle } else { 0.0 }  // That's never minus zero.
}

pub spec fn axis_fits(axis: Axis) -> Bool {
  is_bearing(axis.trend, has_two: axis.plunge <= 1e-6, has_none: axis.plunge >= 90.0 - 1e-6)
}

pub spec fn is_bearing(bearing: F64, has_two: Bool, has_none: Bool) -> Bool {
  0.0 <= bearing < 360.0 - 1e-6
    and (not has_two or bearing < 180.0 - 1e-6)
    and (not has_none or bearing == 0.0)
}
