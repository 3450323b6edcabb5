// Makes up patches that take the package's rarer paths, for the tests and for test/half_million.sh.

import cavesurface { Point }
import random { Rng }
import /examples/made_up { Placement }

pub type Kind =
  | ordinary
  // The first point is far from the rest, so the patch may have to be measured twice.
  | far_first
  // Any one point is a stray shot, which still counts.
  | with_stray
  // Its eigenvalues are nearly equal, so the rotations have almost no gap to go by.
  | nearly_round
  | too_few
  | no_spread
  | with_nan
  | with_infinity
  // All the points are the same but for one coordinate of one.
  | least_spread
  // It's scaled by up to 1e170 either way, and is often close to an end of the range.
  | rescaled
  | with_huge_coordinate
  // A few points come up again and again, so the roundings of their sums don't cancel.
  | repeating

pub fn any_patch(size: Size, edit rng: Rng) -> List<Point> {
  patch(Kind.all[rng.below(Kind.all.size)], size, edit rng)
}

pub fn patch(kind: Kind, size: Size, edit rng: Rng) -> List<Point> {
  require size >= 4

  var points = placed(cloud(size, edit rng), edit rng)
  (at, axis, sign) = (rng.below(size), rng.below(3), [1.0, -1.0][rng.below(2)])
  far = sign * 10.0.pow(9.0 * rng.float())
  match kind {
    :ordinary => {}
    :far_first => shift(edit points[0], axis, far)
    :with_stray => shift(edit points[at], axis, far)
    :nearly_round => points = nearly_round(size, edit rng)
    :too_few => points.truncate(rng.below(4))
    :no_spread => points.fill(points[at])
    :with_nan => shift(edit points[at], axis, F64.nan())
    :with_infinity => shift(edit points[at], axis, sign * F64.infinity())
    :least_spread => {
      points.fill(points[0])
      shift(edit points[at], axis, sign * 1e-8)
    }
    :rescaled => {
      power = if rng.below(2) == 0 { 170.0 * rng.float() } else { 144.0 + 2.0 * rng.float() }
      points = scaled(cloud(size, edit rng), 10.0.pow(sign * power))
    }
    :with_huge_coordinate => shift(edit points[at], axis, sign * F64.max_value())
    :repeating => points = repeating(size, edit rng)
  }

  points
}

// Returns a station for a patch. Most are within a few times its size, in any direction. The rest
// are on one of its points, or very far off, or aren't finite.
pub fn station(patch: [Point], edit rng: Rng) -> Point {
  if patch.is_empty() { return cloud(1, edit rng)[0] }

  var at = patch[rng.below(patch.size)]
  size = (at.x - patch[0].x).abs() + (at.y - patch[0].y).abs() + (at.z - patch[0].z).abs()
  match rng.below(10) {
    0 => {}
    1 => shift(edit at, rng.below(3), [F64.nan(), F64.infinity(), -F64.infinity()][rng.below(3)])
    kind => {
      reach = if kind == 2 { 10.0.pow(308.0 * rng.float()) } else { size * rng.float() }
      for axis in 0..3 { shift(edit at, axis, reach * rng.normal()) }
    }
  }

  at
}

// Returns a cloud with any proportions, so that some come close to the boundaries between labels.
pub fn cloud(size: Size, edit rng: Rng) -> List<Point> {
  (width, depth) = (rng.float(), rng.float().powi(3))
  List.filled_by(size, _ => {
    Point { x: rng.normal(), y: width * rng.normal(), z: depth * rng.normal() }
  })
}

pub fn placed(points: [Point], edit rng: Rng) -> List<Point> {
  placement = Placement.random(edit rng)
  points.map(point => placement.apply(point))
}

// Returns the corners of a regular tetrahedron, and puts any other points at its center.
fn nearly_round(size: Size, edit rng: Rng) -> List<Point> {
  corners = [(1.0, 1.0, 1.0), (1.0, -1.0, -1.0), (-1.0, 1.0, -1.0), (-1.0, -1.0, 1.0)]
  var points = corners.map(((x, y, z)) => Point { x, y, z })
  points.grow_to(size, Point { x: 0.0, y: 0.0, z: 0.0 })
  placed(points, edit rng)
}

// Returns copies of two to five points, which come in turns, in long runs or in any order. The
// first may be rare, so that the patch is measured from far out. It's left near the origin, where
// its coordinates have all their digits.
fn repeating(size: Size, edit rng: Rng) -> List<Point> {
  few = cloud(rng.between(2, 5), edit rng)
  (period, order) = (rng.between(2, 24), rng.below(3))
  List.filled_by(size, i => {
    turn = [i % period, i * period / size, rng.below(period)][order]
    if turn == 0 { few[0] } else { few[1 + turn % (few.size - 1)] }
  })
}

pub fn scaled(points: [Point], factor: F64) -> List<Point> {
  points.map(point => Point { x: factor * point.x, y: factor * point.y, z: factor * point.z })
}

pub fn shift(edit point: Point, axis: Int, distance: F64) {
  match axis {
    0 => point.x += distance
    1 => point.y += distance
    else => point.z += distance
  }
}
