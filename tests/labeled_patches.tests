// Tests `label_patches` on patches whose answers were worked out by hand. described_patches.tests
// does the same for the other call.

import cavesurface { Eigenvalues, Label, Point, SizeMismatch, Surface, label_patches }
import ./awkward { shift }
import ./calls { label_all, label_one }
import ./plain

// The corners of a box. Its eigenvalues are the squares of these half lengths.
fn box(x: F64, y: F64, z: F64) -> List<Point> {
  List.filled_by(8, i => Point {
    x: if (i & 1) == 0 { x } else { -x },
    y: if (i & 2) == 0 { y } else { -y },
    z: if (i & 4) == 0 { z } else { -z },
  })
}

const origin = Point { x: 0.0, y: 0.0, z: 0.0 }

// A box with this total variance, which its three axes share in these parts.
fn box_with_variance(total: F64, parts: [F64; 3]) -> List<Point> {
  box((total * parts[0]).sqrt(), (total * parts[1]).sqrt(), (total * parts[2]).sqrt())
}

fn is_near(found: Eigenvalues, largest: F64, middle: F64, smallest: F64) -> Bool {
  plain.agree(plain.listed(found), [largest, middle, smallest])
}

test "a slab is a wall, a rod is a ridge and a block is rubble" {
  found = label_all([box(0.1, 3.0, 2.0), box(0.5, 0.25, 4.0), box(2.0, 3.0, 2.5)])
  expect found.map(surface => surface.label) == [:wall, :ridge, :rubble]
  expect is_near(found[0].eigenvalues, 9.0, 4.0, 0.01)
  expect is_near(found[1].eigenvalues, 16.0, 0.25, 0.0625)
  expect is_near(found[2].eigenvalues, 9.0, 6.25, 4.0)
}

test "an exact plane is a wall and an exact line is a ridge, at any scale" {
  size = each(1e-140, 1e-9, 1.0, 1e9, 1e140)
  expect label_one(box(size, 0.0, size)).label == :wall
  expect label_one(box(0.0, size, 0.0)).label == :ridge
  expect is_near(label_one(box(size, 0.0, size)).eigenvalues, size * size, size * size, 0.0)
}

test "a survey with no patches has no answers" { expect label_patches([], []).is_empty() }

test "sizes that don't add up to the points are refused" {
  points = box(1.0, 1.0, 1.0)
  expect label_patches(points, [4, 5]) fails :points_missing
  expect label_patches(points, List<Size>.filled(300, 1 << 56)) fails :points_missing
  expect label_patches(points, [4, 3]) fails :points_left_over
  expect label_patches(points, []) fails :points_left_over
}

test "a refusal's message says which way the sizes are off" {
  expect "{SizeMismatch.points_missing}".contains("add up to more than")
  expect "{SizeMismatch.points_left_over}".contains("add up to less than")
}

test "three points are too few, and four are enough" {
  points = box(1.0, 1.0, 1.0)
  expect label_one(points[..each(0..4)]) == Surface.undecidable(:too_few_points)
  expect label_one(points[..4]).label == :wall
}

test "copies of one point have no spread, wherever it is" {
  at = each(0.0, 0.1, 5_123_456.7, 5e-324, F64.max_value())
  patch = List.filled(each(4..10), Point { x: at, y: -at, z: 0.3 })
  expect label_one(patch) == Surface.undecidable(:no_spread)
}

test "the least step away from the other points is a spread" {
  var patch = List.filled(7, Point { x: 0.1, y: 5_123_456.7, z: 0.3 })
  patch[each(0..7)].y = 5_123_456.7.nextafter(0.0)
  expect label_one(patch).label == :ridge
}

test "one coordinate that isn't finite makes its patch undecidable" {
  bad = each(F64.nan(), F64.infinity(), -F64.infinity())
  var patch = copy box(1.0, 2.0, 3.0)[..7]
  edit point = patch[each(0..7)]
  match each(0..3) {
    0 => point.x = bad
    1 => point.y = bad
    else => point.z = bad
  }

  expect label_one(patch) == Surface.undecidable(:not_finite)
}

test "a spread whose square doesn't fit is out of range" {
  size = each(5e-324, 1e-200, 1e-146, 1e146, 1e200, F64.max_value())
  expect label_one(box(size, size, size)) == Surface.undecidable(:out_of_range)
}

test "the range of the total variance ends at 1e-290 and at 1e290, whichever axes it's on" {
  (parts, label) = each(
    ([1.0, 0.0, 0.0], Label.ridge),
    ([0.0, 1.0, 0.0], Label.ridge),
    ([0.0, 0.0, 1.0], Label.ridge),
    ([0.5, 0.0, 0.5], Label.wall),
    ([0.25, 0.5, 0.25], Label.rubble),
  )

  (limit, inward) = each((1e-290, 1e-12), (1e290, -1e-12))
  outside = label_one(box_with_variance(limit * (1.0 - inward), parts))
  expect outside == Surface.undecidable(:out_of_range)

  total = limit * (1.0 + inward)
  inside = label_one(box_with_variance(total, parts))
  sorted = parts.sorted_by(part => -part)
  expect inside.label == label
  expect is_near(inside.eigenvalues, total * sorted[0], total * sorted[1], total * sorted[2])
}

test "a patch that's out of range in one coordinate of one point still has a spread" {
  var patch = List.filled(11, origin)
  shift(edit patch[each(0..11)], each(0..3), each(5e-324, -1e-200, 1e200, -F64.max_value()))
  expect label_one(patch) == Surface.undecidable(:out_of_range)
}

test "zero and minus zero are the same place" {
  var patch = List.filled(5, origin)
  patch[each(0..5)] = Point { x: -0.0, y: -0.0, z: -0.0 }
  expect label_one(patch) == Surface.undecidable(:no_spread)
}

test "a patch gets the first reason that applies" {
  var bad = origin
  shift(edit bad, each(0..3), each(F64.nan(), F64.infinity(), -F64.infinity()))
  expect label_one([bad; 3]) == Surface.undecidable(:too_few_points)
  expect label_one([origin; 3]) == Surface.undecidable(:too_few_points)
  expect label_one(box(1e200, 1e200, 1e200)[..3]) == Surface.undecidable(:too_few_points)
  expect label_one([bad; 4]) == Surface.undecidable(:not_finite)
  expect label_one(box(1e200, 1e200, 1e200) + [bad]) == Surface.undecidable(:not_finite)
}
