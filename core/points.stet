// A survey's points, and what can be asked of them without any arithmetic.

// A survey point. All three coordinates have to be in the same unit.
pub data Point { x: F64, y: F64, z: F64 }

pub fn is_finite(point: Point) -> Bool {
  point.x.is_finite() and point.y.is_finite() and point.z.is_finite()
}

// Claims use this in place of `is_finite`, so that a slip there can't change them too.
pub spec fn has_finite_coordinates(point: Point) -> Bool {
  point.x.is_finite() and point.y.is_finite() and point.z.is_finite()
}

pub spec fn are_finite(patch: [Point]) -> Bool {
  every point in patch { has_finite_coordinates(point) }
}

pub spec fn are_all_the_same(patch: [Point]) -> Bool {
  every point in patch {
    point.x == patch[0].x and point.y == patch[0].y and point.z == patch[0].z
  }
}
