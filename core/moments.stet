// Measures one patch's center and covariance matrix, with the sums that labeling uses for a batch.

import vectors { Vec3, vec3 }
import ./covariance { Patches, Totals }
import ./jacobi { lanes }
import ./points { Point }

// One patch's mean, and the rows of its covariance matrix. The mean is `origin` plus `offset`. The
// two are kept apart, since their sum is rounded to the last digit of a map coordinate.
pub data Moments { origin: Point, offset: Vec3<F64>, covariance: [Vec3<F64>; 3] }

pub fn Moments.center(self) -> Point {
  Point { x: @origin.x + @offset.x, y: @origin.y + @offset.y, z: @origin.z + @offset.z }
}

// Measures one patch as `covariances` does, in a lane of its own.
pub simd fn Moments.of(patch: [Point]) -> Moments {
  require patch.size > 0

  (moments, is_origin_far) = moments_around(patch, patch[0])
  if is_origin_far { moments_around(patch, moments.center()).0 } else { moments }
}

// Also returns whether the origin was far enough from the center to cost digits.
inline fn moments_around(patch: [Point], origin: Point) -> (Moments, Bool) {
  require patch.size > 0

  var totals = Totals()
  totals.add_up(0, patch, 0, patch.size, origin)
  spread = totals.spread(Patches { count: 1, ends: [patch.size; lanes] })
  (offset, matrix) = (vec3(spread.x[0], spread.y[0], spread.z[0]), spread.matrices)
  covariance = [
    vec3(matrix.xx[0], matrix.xy[0], matrix.xz[0]),
    vec3(matrix.xy[0], matrix.yy[0], matrix.yz[0]),
    vec3(matrix.xz[0], matrix.yz[0], matrix.zz[0]),
  ]

  (Moments { origin, offset, covariance }, spread.is_origin_far(0))
}
