// Says where a labeled patch lies and which way it faces.

import vectors { Vec3, vec3 }
import ./axes { Axis, dip_of, is_side, principal_axis }
import ./covariance { Moments }
import ./labels { Eigenvalues, Label, Surface }
import ./points { Point, has_finite_coordinates, is_finite }

// The whole answer for one patch. What doesn't apply to it is none.
pub data Description {
  label: Label,
  eigenvalues: Eigenvalues,
  // The mean of its points, unless it's undecidable.
  center: Point? = none,
  // Its longest principal axis, if it's a ridge.
  axis: Axis? = none,
  // Its plane, if it's a wall that has a clear one.
  plane: Plane? = none,
}

// A wall's plane goes through its center, square to its shortest principal axis.
pub data Plane {
  // How steep it is, in degrees from 0 (level) to 90.
  dip: F64,
  // The bearing of the steepest way down.
  dip_direction: F64,
  // It's square to the plane, on the station's side. There's none if the station isn't finite, or
  // is too near the plane to tell.
  normal: Direction?,
  // A floor or a ceiling that has no normal was named by its station's height.
  name: PlaneName,
}

// A unit vector.
pub data Direction { x: F64, y: F64, z: F64 }

pub type PlaneName = side | floor | ceiling | floor_or_ceiling

// A station is too near a plane to tell if its distance from the center, or the patch's size, is
// over this many times its distance from the plane.
const nearness_ratio = 30.0

// A station's height tells nothing if the patch's size is over this many times the difference
// between that height and the center's.
const height_ratio = 30.0

// A station is on a plane if its distance from it is at most this share of its distance from the
// center. Rounding tilts the plane, so what it costs grows with that distance.
const on_plane_share = 1e-12

// `surface` has to be this patch's label and eigenvalues.
pub fn Description.of(patch: [Point], surface: Surface, station: Point) -> Description {
  require surface.label is :undecidable(_) or patch.size > 0

  claim result.label == surface.label and identical(result.eigenvalues, surface.eigenvalues)
  claim result.fits(station)

  (label, eigenvalues) = (surface.label, surface.eigenvalues)
  if label is :undecidable(_) { return Description { label, eigenvalues } }

  moments = Moments.of(patch)
  var description = Description { label, eigenvalues, center: moments.center() }
  (largest, smallest) = (eigenvalues.largest, eigenvalues.smallest)
  if label is :ridge {
    description.axis = Axis.of(principal_axis(moments.covariance, largest, largest))
  } else if label is :wall and has_clear_plane(eigenvalues) {
    pole = principal_axis(moments.covariance, smallest, largest)
    description.plane = Plane.of(station, pole, moments, largest)
  }

  description
}

fn has_clear_plane(values: Eigenvalues) -> Bool { not 2.0 * values.smallest > values.middle }

// `pole` is a unit vector that's square to the plane, and may point either way.
fn Plane.of(station: Point, pole: Vec3<F64>, moments: Moments, largest: F64) -> Plane {
  claim result.fits()
  claim has_finite_coordinates(station) or result.name is :side | :floor_or_ceiling

  // Height decides just the names that nothing else does, and leaves the normal alone.
  claim identical(result.normal, normal_toward(station, pole, moments, largest))
  claim if result.normal is none and result.name is not :side {
    height_fits(result.name, station, pole, moments, largest)
  }

  // Height never puts a floor over its station, or a ceiling under it.
  claim if result.normal is none {
    rise = quarter_sight(moments, station).z
    not (result.name is :floor and rise < 0.0) and not (result.name is :ceiling and rise > 0.0)
  }

  (dip, dip_direction) = dip_of(pole)
  normal = normal_toward(station, pole, moments, largest)
  name: PlaneName = if is_side(dip) {
    :side
  } else if normal is some(facing) {
    if facing.z > 0.0 { :floor } else { :ceiling }
  } else {
    name_by_height(station, pole, moments, largest)
  }

  Plane { dip, dip_direction, normal, name }
}

// Names a plane that isn't a side and has no normal.
fn name_by_height(station: Point, pole: Vec3<F64>, moments: Moments, largest: F64) -> PlaneName {
  if not is_finite(station) { return :floor_or_ceiling }

  sight = quarter_sight(moments, station)
  least_rise = 0.25 * largest.sqrt() / height_ratio

  // Height misleads on a slope, where the roof downhill is lower than the station that's under it.
  // So the station mustn't be on the wrong side of the plane.
  up = if pole.z < 0.0 { -pole } else { pole }
  clearance = up.dot(sight)
  if sight.z >= least_rise and (clearance > 0.0 or is_on_plane(clearance, sight)) {
    :floor
  } else if sight.z <= -least_rise and (clearance < 0.0 or is_on_plane(clearance, sight)) {
    :ceiling
  } else {
    :floor_or_ceiling
  }
}

fn is_on_plane(clearance: F64, sight: Vec3<F64>) -> Bool {
  clearance.abs() <= on_plane_share * length_of(sight)
}

// Returns the pole or its opposite, whichever is on the station's side, if that can be told.
fn normal_toward(station: Point, pole: Vec3<F64>, moments: Moments, largest: F64) -> Direction? {
  // A normal needs a finite station, and never points away from it.
  claim result is none or has_finite_coordinates(station)
  claim if result is some(normal) {
    vec3(normal.x, normal.y, normal.z).dot(quarter_sight(moments, station)) >= 0.0
  }

  if not is_finite(station) { return none }

  sight = quarter_sight(moments, station)
  reach = max(length_of(sight), 0.25 * largest.sqrt())

  // Starting from zero turns any minus zero into plain zero.
  zero = Vec3<F64>.zero()
  for normal in [zero + pole, zero - pole] {
    if normal.dot(sight) >= reach / nearness_ratio {
      return Direction { x: normal.x, y: normal.y, z: normal.z }
    }
  }

  none
}

// Returns a quarter of the way from a patch's center to its station. The whole way could overflow.
fn quarter_sight(moments: Moments, station: Point) -> Vec3<F64> {
  quarter(station) - quarter(moments.origin) - moments.offset.scale(0.25)
}

// Unlike `Vec3.length`, this has no squares that could overflow or vanish.
fn length_of(way: Vec3<F64>) -> F64 { way.x.hypot(way.y).hypot(way.z) }

fn quarter(point: Point) -> Vec3<F64> { vec3(point.x, point.y, point.z).scale(0.25) }

// A description has just the parts that its label and its eigenvalues call for, and each is given
// by the rules. Unless its station is finite, it has no normal, and isn't a floor or a ceiling.
pub spec fn Description.fits(self, station: Point) -> Bool {
  is_unclear = 2.0 * @eigenvalues.smallest > @eigenvalues.middle

  (@center is none) == (@label is :undecidable(_))
    and (@axis is not none) == (@label is :ridge)
    and (@plane is not none) == (@label is :wall and not is_unclear)
    and (if @axis is some(axis) { axis_fits(axis) } else { true })
    and (if @plane is some(plane) {
      plane.fits()
        and (has_finite_coordinates(station)
          or (plane.normal is none and plane.name is :side | :floor_or_ceiling))
    } else {
      true
    })
}

spec fn axis_fits(axis: Axis) -> Bool {
  is_bearing(axis.trend, has_two: axis.plunge <= 1e-6, has_none: axis.plunge >= 90.0 - 1e-6)
}

spec fn Plane.fits(self) -> Bool {
  is_bearing(@dip_direction, has_two: @dip >= 90.0 - 1e-6, has_none: @dip <= 1e-6)
    and (@name is :side) == (@dip >= 45.0)
    and (@dip == 45.0 or not (@dip - 45.0).abs() <= 1e-6)
    and match @name {
      :side => true
      :floor => @normal is none or (@normal is some(normal) and normal.z > 0.0)
      :ceiling => @normal is none or (@normal is some(normal) and not normal.z > 0.0)
      :floor_or_ceiling => @normal is none
    }
}

// Height names a plane exactly when its station is finite, is far enough above or below its center,
// and is on that side of the plane or on the plane itself. All the lengths here are quartered.
spec fn height_fits(
  name: PlaneName,
  station: Point,
  pole: Vec3<F64>,
  moments: Moments,
  largest: F64,
) -> Bool {
  is_station_finite = has_finite_coordinates(station)
  (sight, least) = (quarter_sight(moments, station), 0.25 * largest.sqrt() / 30.0)
  up = if pole.z < 0.0 { -pole } else { pole }
  (above, distance) = (up.dot(sight), sight.x.hypot(sight.y).hypot(sight.z))
  is_on_plane = above.abs() <= 1e-12 * distance
  is_floor = is_station_finite and sight.z >= least and (above > 0.0 or is_on_plane)
  is_ceiling = is_station_finite and sight.z <= -least and (above < 0.0 or is_on_plane)

  match name {
    :side => false
    :floor => is_floor
    :ceiling => is_ceiling
    :floor_or_ceiling => not is_floor and not is_ceiling
  }
}

spec fn is_bearing(bearing: F64, has_two: Bool, has_none: Bool) -> Bool {
  0.0 <= bearing < 360.0 - 1e-6
    and (not has_two or bearing < 180.0 - 1e-6)
    and (not has_none or bearing == 0.0)
}
