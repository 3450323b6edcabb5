// Gives a wall's plane its normal and its name, from how its station sees it.

import vectors { Vec3, vec3 }
import ./axes { dip_of, is_bearing, is_side, upward }
import ./moments { Moments }
import ./points { Point, has_finite_coordinates, is_finite }

// A wall's plane goes through its center, square to its shortest principal axis.
pub data Plane {
  // How steep it is, in degrees from 0 (level) to 90.
  dip: F64,
  // The bearing of the steepest way down.
  dip_direction: F64,
  // It's square to the plane, on the station's side. There's none if the station isn't finite, or
  // is too near the plane to tell.
  normal: Direction?,
  // A floor or a ceiling that has no normal was named by its station's height.
  name: PlaneName,
}

// A unit vector.
pub data Direction { x: F64, y: F64, z: F64 }

pub type PlaneName = side | floor | ceiling | floor_or_ceiling

// `pole` is a unit vector that's square to the plane, and may point either way.
internal fn Plane.of(pole: Vec3<F64>, sight: Sight?) -> Plane {
  claim result.fits()

  // Without a sight, only its dip can name it.
  claim if sight is none {
    result.normal is none and result.name is :side | :floor_or_ceiling
  }

  // Height decides just the names that nothing else does, and leaves the normal alone.
  claim if sight is some(seen) { identical(result.normal, seen.normal()) }
  claim if sight is some(seen) and result.normal is none and result.name is not :side {
    seen.height_fits(result.name)
  }

  // Height never puts a floor over its station, or a ceiling under it.
  claim if sight is some(seen) and result.normal is none {
    rise = seen.way.z
    not (result.name is :floor and rise < 0.0) and not (result.name is :ceiling and rise > 0.0)
  }

  (dip, dip_direction) = dip_of(pole)
  normal = sight?.normal()
  name: PlaneName = if is_side(dip) {
    :side
  } else if normal is some(facing) {
    if facing.z > 0.0 { :floor } else { :ceiling }
  } else {
    sight?.name_by_height() else :floor_or_ceiling
  }

  Plane { dip, dip_direction, normal, name }
}

// How a finite station sees a plane. Its lengths are all drawn to `sight_scale`. The rules only
// compare them with each other, so the scale makes no difference to those.
pub type Sight {
  // A unit vector that's square to the plane, and may point either way.
  pole: Vec3<F64>,
  // The way from the patch's center to the station.
  way: Vec3<F64>,
  // The patch's size, which is the square root of its largest eigenvalue.
  size: F64,
}
  claim not @size < 0.0

// At full scale, the way to a station could overflow.
const sight_scale = 0.25

// A station is too near a plane to tell if its distance from the center, or the patch's size, is
// over this many times its distance from the plane.
const nearness_ratio = 30.0

// A station's height tells nothing if the patch's size is over this many times the difference
// between that height and the center's.
const height_ratio = 30.0

// A station is on a plane if its distance from it is at most this share of its distance from the
// center. Rounding tilts the plane, so what it costs grows with that distance.
const on_plane_share = 1e-12

// Returns none if the station isn't finite.
pub fn Sight.of(station: Point, pole: Vec3<F64>, moments: Moments, largest: F64) -> Sight? {
  claim (result is not none) == has_finite_coordinates(station)

  // It has a quarter of the way from the center to the station, and a quarter of the size.
  claim if result is some(sight) {
    (origin, offset) = (moments.origin, moments.offset)
    identical(sight.pole, pole)
      and identical(sight.way.x, station.x * 0.25 - origin.x * 0.25 - offset.x * 0.25)
      and identical(sight.way.y, station.y * 0.25 - origin.y * 0.25 - offset.y * 0.25)
      and identical(sight.way.z, station.z * 0.25 - origin.z * 0.25 - offset.z * 0.25)
      and identical(sight.size, 0.25 * largest.sqrt())
  }

  if not is_finite(station) { return none }

  way = scaled(station) - scaled(moments.origin) - moments.offset.scale(sight_scale)
  Sight { pole, way, size: sight_scale * largest.sqrt() }
}

fn scaled(point: Point) -> Vec3<F64> { vec3(point.x, point.y, point.z).scale(sight_scale) }

// Returns the pole or its opposite, whichever is on the station's side, if that can be told.
fn Sight.normal(self) -> Direction? {
  // A normal never points away from its station.
  claim if result is some(normal) { vec3(normal.x, normal.y, normal.z).dot(@way) >= 0.0 }

  least_clearance = max(@distance(), @size) / nearness_ratio

  // Starting from zero turns any minus zero into plain zero.
  zero = Vec3<F64>.zero()
  for normal in [zero + @pole, zero - @pole] {
    if normal.dot(@way) >= least_clearance {
      return Direction { x: normal.x, y: normal.y, z: normal.z }
    }
  }

  none
}

// Names a plane that isn't a side and has no normal.
fn Sight.name_by_height(self) -> PlaneName {
  (rise, least_rise) = (@way.z, @size / height_ratio)

  // Height misleads on a slope, where the roof downhill is lower than the station that's under it.
  // So the station mustn't be on the wrong side of the plane.
  if rise >= least_rise and (@clearance() > 0.0 or @is_on_plane()) {
    :floor
  } else if rise <= -least_rise and (@clearance() < 0.0 or @is_on_plane()) {
    :ceiling
  } else {
    :floor_or_ceiling
  }
}

// How far the station is over the plane. It's negative if the station is under it.
fn Sight.clearance(self) -> F64 { upward(@pole).dot(@way) }

fn Sight.is_on_plane(self) -> Bool { @clearance().abs() <= on_plane_share * @distance() }

// How far the station is from the center. Unlike `Vec3.length`, this has no squares that could
// overflow or vanish.
fn Sight.distance(self) -> F64 { @way.x.hypot(@way.y).hypot(@way.z) }

internal spec fn Plane.fits(self) -> Bool {
  is_bearing(@dip_direction, has_two: @dip >= 90.0 - 1e-6, has_none: @dip <= 1e-6)
    and (@name is :side) == (@dip >= 45.0)
    and (@dip == 45.0 or not (@dip - 45.0).abs() <= 1e-6)
    and match @name {
      :side => true
      :floor => @normal is none or (@normal is some(normal) and normal.z > 0.0)
      :ceiling => @normal is none or (@normal is some(normal) and not normal.z > 0.0)
      :floor_or_ceiling => @normal is none
    }
}

// Height names a plane exactly when its station is far enough above or below its center, and is on
// that side of the plane or on the plane itself.
spec fn Sight.height_fits(self, name: PlaneName) -> Bool {
  least = @size / 30.0
  up = if @pole.z < 0.0 { -@pole } else { @pole }
  (above, distance) = (up.dot(@way), @way.x.hypot(@way.y).hypot(@way.z))
  is_on_plane = above.abs() <= 1e-12 * distance
  is_floor = @way.z >= least and (above > 0.0 or is_on_plane)
  is_ceiling = @way.z <= -least and (above < 0.0 or is_on_plane)

  match name {
    :side => false
    :floor => is_floor
    :ceiling => is_ceiling
    :floor_or_ceiling => not is_floor and not is_ceiling
  }
}
