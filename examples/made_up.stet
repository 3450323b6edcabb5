// Makes up survey patches whose true shape is known, for the examples and the tests.

import cavesurface { Label, Point }
import math { tau }
import random { Rng }

// Each shape is a box that's filled with points. These are its sides, in meters.
pub table Shape | length: F64 | width: F64 | depth: F64 | label: Label {
  slab          | 1.0         | 0.9        | 0.04       | :wall
  rod           | 1.5         | 0.1        | 0.08       | :ridge
  heap          | 0.8         | 0.75       | 0.7        | :rubble
}

// A turn around each axis, followed by a move.
pub type Placement { turns: [Turn; 3], to: Point }

type Turn { cosine: F64, sine: F64 }

fn Turn.random(edit rng: Rng) -> Turn {
  angle = tau * rng.float()
  Turn { cosine: angle.cos(), sine: angle.sin() }
}

fn Turn.apply(self, a: F64, b: F64) -> (F64, F64) {
  (@cosine * a - @sine * b, @sine * a + @cosine * b)
}

// Returns any orientation, at a place whose map coordinates are in the millions, as real ones are.
pub fn Placement.random(edit rng: Rng) -> Placement {
  Placement {
    turns: [Turn.random(edit rng), Turn.random(edit rng), Turn.random(edit rng)],
    to: Point { x: 8e5 * rng.float(), y: 9e6 * rng.float(), z: -2e3 * rng.float() },
  }
}

pub fn Placement.apply(self, point: Point) -> Point {
  var x = point.x, y = point.y, z = point.z
  (x, y) = @turns[0].apply(x, y)
  (y, z) = @turns[1].apply(y, z)
  (z, x) = @turns[2].apply(z, x)
  Point { x: @to.x + x, y: @to.y + y, z: @to.z + z }
}

pub data Survey { points: List<Point> = [], sizes: List<Size> = [], shapes: List<Shape> = [] }

// Returns a survey whose patches have 24 to 48 points each.
pub fn survey(patch_count: Size, seed: u64) -> Survey {
  var rng = random.new(seed), made = Survey {}
  for _ in 0..patch_count {
    shape = Shape.all[rng.below(Shape.all.size)]
    size = rng.between(24, 48)
    placement = Placement.random(edit rng)
    for _ in 0..size {
      made.points.push(placement.apply(Point {
        x: shape.length * rng.float(),
        y: shape.width * rng.float(),
        z: shape.depth * rng.float(),
      }))
    }

    made.sizes.push(size)
    made.shapes.push(shape)
  }

  made
}
