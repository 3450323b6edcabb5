// Tests `describe_patches` on patches whose answers were worked out by hand.

import cavesurface { Description, Point, StationMismatch, describe_patches }
import ./plain

type Triple = (F64, F64, F64)

fn point(at: Triple) -> Point { Point { x: at.0, y: at.1, z: at.2 } }

fn describe(patch: [Triple], station: Triple) -> Description {
  describe_patches(patch.map(at => point(at)), [patch.size], [point(station)])[0]
}

fn has_center(found: Description, wanted: Triple) -> Bool {
  found.center is some(center) and is_near((center.x, center.y, center.z), wanted)
}

fn is_near(a: Triple, b: Triple) -> Bool {
  a.0.is_near(b.0, 1e-14) and a.1.is_near(b.1, 1e-14) and a.2.is_near(b.2, 1e-14)
}

fn has_only_a_center(found: Description) -> Bool {
  found.center is some(center)
    and found == Description { label: found.label, eigenvalues: found.eigenvalues, center }
}

const square: List<Triple> = [(0.0, 0.0, 0.0), (2.0, 0.0, 0.0), (0.0, 2.0, 0.0), (2.0, 2.0, 0.0)]
const cube: List<Triple> = square + square.map(((x, y, _)) => (x, y, 2.0))

test "a square has its label, its eigenvalues and its center" {
  found = describe(square, (1.0, 1.0, 2.0))
  expect found.label == :wall and plain.listed(found.eigenvalues) == [1.0, 1.0, 0.0]
  expect has_center(found, (1.0, 1.0, 0.0))
}

test "rubble gets only a center, and an undecidable patch gets none" {
  points = (cube + cube[2..5] + square).map(at => point(at))
  found = describe_patches(points, [8, 3, 4], [point((1.0, 1.0, 2.0)); 3])
  expect found.size == 3
  expect found[0].label == :rubble and has_center(found[0], (1.0, 1.0, 1.0))
  expect has_only_a_center(found[0])
  expect found[1].label == :undecidable(:too_few_points) and found[1].center is none
  expect found[2] == describe(square, (1.0, 1.0, 2.0))
}

test "too few or too many stations are refused, unless the sizes are wrong too" {
  (points, station) = (cube.map(at => point(at)), point((1.0, 1.0, 2.0)))
  expect describe_patches(points, [4, 4], [station]) fails StationMismatch.too_few_stations
  expect describe_patches(points, [4, 4], [station; 3]) fails StationMismatch.too_many_stations
  expect describe_patches([], [0], []) fails StationMismatch.too_few_stations
  expect describe_patches([], [], [station]) fails StationMismatch.too_many_stations

  stations = List.filled(each(0..4), station)
  expect describe_patches(points, [4, 5], stations) fails :points_missing
  expect describe_patches(points, [4, 3], stations) fails :points_left_over
}

test "a refusal's message says which way the stations are off" {
  expect "{StationMismatch.too_few_stations}".contains("fewer stations")
  expect "{StationMismatch.too_many_stations}".contains("more stations")
}

test "a survey with no patches and no stations has no descriptions" {
  expect describe_patches([], [], []).is_empty()
}
