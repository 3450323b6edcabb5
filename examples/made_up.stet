// Makes up survey patches whose true shape is known, for the examples and the tests.

import cavesurface { Label, Point }
import math { tau }
import random { Rng }

// Each shape is a box that's filled with points. These are its sides, in meters.
pub table Shape | length: F64 | width: F64 | depth: F64 | label: Label {
  slab          | 1.0         | 0.9        | 0.04       | :wall
  rod           | 1.5         | 0.1        | 0.08       | :ridge
  heap          | 0.8         | 0.75       | 0.7        | :rubble
}

// A turn around each axis, followed by a move.
pub type Placement { turns: [Turn; 3], to: Point }

type Turn { cosine: F64, sine: F64 }

fn Turn.random(edit rng: Rng) -> Turn {
  angle = tau * rng.float()
  Turn { cosine: angle.cos(), sine: angle.sin() }
}

fn Turn.apply(self, a: F64, b: F64) -> (F64, F64) {
  (@cosine * a - @sine * b, @sine * a + @cosine * b)
}

// Returns any orientation, at a place whose map coordinates are in the millions, as real ones are.
pub fn Placement.random(edit rng: Rng) -> Placement {
  Placement {
    turns: [Turn.random(edit rng), Turn.random(edit rng), Turn.random(edit rng)],
    to: Point { x: 8e5 * rng.float(), y: 9e6 * rng.float(), z: -2e3 * rng.float() },
  }
}

pub fn Placement.apply(self, point: Point) -> Point {
  var x = point.x, y = point.y, z = point.z
  (x, y) = @turns[0].apply(x, y)
  (y, z) = @turns[1].apply(y, z)
  (z, x) = @turns[2].apply(z, x)
  Point { x: @to.x + x, y: @to.y + y, z: @to.z + z }
}

pub data Survey { points: List<Point> = [], sizes: List<Size> = [], shapes: List<Shape> = [] }

// Returns a survey whose patches have `fewest` to `most` points each.
pub fn survey(patch_count: Size, seed: u64, fewest: Size = 24, most: Size = 48) -> Survey {
  require fewest <= most

  var rng = random.new(seed), made = Survey {}
  for _ in 0..patch_count {
    shape = Shape.all[rng.below(Shape.all.size)]
    made.add_patch(shape, rng.between(fewest, most), edit rng)
  }

  made
}

// Returns a survey as it comes from the field. Most patches have 24 to 48 points, some have far
// fewer or far more, and one in a thousand is spoiled.
pub fn whole_survey(patch_count: Size, seed: u64) -> Survey {
  var rng = random.new(seed), made = Survey {}
  for _ in 0..patch_count {
    shape = Shape.all[rng.below(Shape.all.size)]
    size = match rng.below(100) {
      0..=9 => rng.between(4, 23)
      10..=14 => rng.between(0, 3)
      15 => rng.between(100, 400)
      else => rng.between(24, 48)
    }

    start = made.points.size
    made.add_patch(shape, size, edit rng)
    if size > 0 and rng.below(1000) == 0 { spoil(edit made.points[start..], edit rng) }
  }

  made
}

fn Survey.add_patch(edit self, shape: Shape, size: Size, edit rng: Rng) {
  placement = Placement.random(edit rng)
  for _ in 0..size {
    @points.push(placement.apply(Point {
      x: shape.length * rng.float(),
      y: shape.width * rng.float(),
      z: shape.depth * rng.float(),
    }))
  }

  @sizes.push(size)
  @shapes.push(shape)
}

// Takes away a patch's spread, or one of its coordinates.
pub fn spoil(edit patch: [Point], edit rng: Rng) {
  require patch.size > 0

  if rng.below(2) == 0 { patch.fill(patch[0]) } else { patch[rng.below(patch.size)].y = F64.nan() }
}
