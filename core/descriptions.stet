// Says where a labeled patch lies and which way it faces.

import vectors { Vec3, vec3 }
import ./axes { Axis, dip_of, principal_axis }
import ./covariance { Moments, Point }
import ./labels { Eigenvalues, Label, Surface }

// The whole answer for one patch. What doesn't apply to it is none.
pub data Description {
  label: Label,
  eigenvalues: Eigenvalues,
  // The mean of its points, unless it's undecidable.
  center: Point? = none,
  // Its longest principal axis, if it's a ridge.
  axis: Axis? = none,
  // Its plane, if it's a wall that has a clear one.
  plane: Plane? = none,
}

// A wall's plane goes through its center, square to its shortest principal axis.
pub data Plane {
  // How steep it is, in degrees from 0 (level) to 90.
  dip: F64,
  // The bearing of the steepest way down.
  dip_direction: F64,
  // It's square to the plane, on the station's side. There's none if the station isn't finite, or
  // is too near the plane to tell.
  normal: Direction?,
  name: PlaneName,
}

// A unit vector.
pub data Direction { x: F64, y: F64, z: F64 }

pub type PlaneName = side | floor | ceiling | floor_or_ceiling

// A plane that dips this many degrees or more is a side.
const side_dip = 45.0

// A station is too near a plane to tell if its distance from the center, or the patch's size, is
// over this many times its distance from the plane.
const nearness_ratio = 30.0

// `surface` has to be this patch's label and eigenvalues.
pub fn Description.of(patch: [Point], surface: Surface, station: Point) -> Description {
  require surface.label is :undecidable(_) or patch.size > 0

  (label, eigenvalues) = (surface.label, surface.eigenvalues)
  if label is :undecidable(_) { return Description { label, eigenvalues } }

  moments = Moments.of(patch)
  var description = Description { label, eigenvalues, center: moments.center() }
  (largest, smallest) = (eigenvalues.largest, eigenvalues.smallest)
  if label is :ridge {
    description.axis = Axis.of(principal_axis(moments.covariance, largest, largest))
  } else if label is :wall and has_clear_plane(eigenvalues) {
    pole = principal_axis(moments.covariance, smallest, largest)
    description.plane = Plane.of(pole, normal_toward(station, pole, moments, largest))
  }

  description
}

fn has_clear_plane(values: Eigenvalues) -> Bool { 2.0 * values.smallest <= values.middle }

// `pole` is a unit vector that's square to the plane, and may point either way.
fn Plane.of(pole: Vec3<F64>, normal: Direction?) -> Plane {
  (measured, dip_direction) = dip_of(pole)

  // Rounding can leave a ramp of exactly one in one just under the limit, and it has to be a side.
  dip = if measured.is_near(side_dip, 1e-12) { side_dip } else { measured }
  name: PlaneName = if dip >= side_dip {
    :side
  } else if normal is some(facing) {
    if facing.z > 0.0 { :floor } else { :ceiling }
  } else {
    :floor_or_ceiling
  }

  Plane { dip, dip_direction, normal, name }
}

// Returns the pole or its opposite, whichever is on the station's side, if that can be told.
fn normal_toward(station: Point, pole: Vec3<F64>, moments: Moments, largest: F64) -> Direction? {
  if not (station.x.is_finite() and station.y.is_finite() and station.z.is_finite()) { return none }

  // Every length here is a quarter of the true one, so that no finite station can overflow it.
  sight = quarter(station) - quarter(moments.origin) - moments.offset.scale(0.25)
  reach = max(sight.x.hypot(sight.y).hypot(sight.z), 0.25 * largest.sqrt())
  height = pole.dot(sight)
  if height.abs() < reach / nearness_ratio { return none }

  // Adding zero turns minus zero into plain zero.
  normal = if height > 0.0 { pole } else { -pole }
  Direction { x: normal.x + 0.0, y: normal.y + 0.0, z: normal.z + 0.0 }
}

fn quarter(point: Point) -> Vec3<F64> { vec3(point.x, point.y, point.z).scale(0.25) }
