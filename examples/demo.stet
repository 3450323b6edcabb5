// Labels five small patches: one of each kind, and two that are undecidable.

import cavesurface { Point }

fn main() {
  patches: List<(Text, List<Point>)> = [
    ("a leaning face", grid((along, up) => Point { x: along, y: 0.3 * up, z: up })),
    ("a thin ledge", grid((along, out) => Point { x: 2.0 * along, y: 0.1 * out, z: 0.5 * along })),
    ("a boulder pile", grid((x, y) => Point { x, y, z: 1.5 * (2.0 * x + 5.0 * y).sin() })),
    ("a stuck scanner", grid((_, _) => Point { x: 1.0, y: 2.0, z: 3.0 })),
    ("a single shot", [Point { x: 1.0, y: 2.0, z: 3.0 }]),
  ]

  // The package takes all the points in one list, and the size of each patch in another.
  var points = List<Point>(), sizes = List<Size>()
  for (_, patch) in patches {
    points.extend(patch)
    sizes.push(patch.size)
  }

  for i, surface in cavesurface.label_patches(points, sizes) {
    values = surface.eigenvalues
    numbers = [values.largest, values.middle, values.smallest].map(value => value.to_fixed(3))
    Console.print("{patches[i].0.pad_end(17)}{numbers.join("  ")}  {surface.label}")
  }
}

// Returns a point for each place on a five-by-five grid.
fn grid(point_at: fn(F64, F64) -> Point) -> List<Point> {
  List.filled_by(25, i => point_at(F64(i / 5), F64(i % 5)))
}
