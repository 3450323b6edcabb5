import random
import /tests/plain

data Matrix { xx: F64, yy: F64, zz: F64, xy: F64, xz: F64, yz: F64 }

// Returns the matrix of the points from `start` up to `end`, as it's found in this lane.
fn covariance_in(lane: Int, points: [Point], start: Size, end: Size) -> Matrix {
  var patches = Patches { count: lane + 1 }, totals = Totals()
  (patches.starts[lane], patches.ends[lane]) = (start, end)
  all = covariances(points, patches, edit totals, _ => {})
  Matrix {
    xx: all.xx[lane],
    yy: all.yy[lane],
    zz: all.zz[lane],
    xy: all.xy[lane],
    xz: all.xz[lane],
    yz: all.yz[lane],
  }
}

fn covariance(points: [Point]) -> Matrix { covariance_in(0, points, 0, points.size) }

fn agrees_with_plain(points: [Point], tolerance: F64) -> Bool {
  found = covariance(points)
  wanted = plain.covariance(points)
  trace = wanted[0][0] + wanted[1][1] + wanted[2][2]
  pairs = [
    (found.xx, wanted[0][0]),
    (found.yy, wanted[1][1]),
    (found.zz, wanted[2][2]),
    (found.xy, wanted[0][1]),
    (found.xz, wanted[0][2]),
    (found.yz, wanted[1][2]),
  ]

  pairs.all(((a, b)) => a.is_near(b, tolerance * trace))
}

fn cloud(count: Size, at: F64, seed: u64) -> List<Point> {
  var rng = random.new(seed)
  List.filled_by(count, _ => Point { x: at + rng.normal(), y: rng.normal() - at, z: rng.normal() })
}

test "a matrix that was worked out by hand, at the origin and a billion units away" {
  at = each(0.0, 1e9)
  corners = [(0.0, 0.0, 0.0), (2.0, 0.0, 2.0), (0.0, 4.0, 0.0), (2.0, 8.0, -6.0)]
  points = corners.map(((x, y, z)) => Point { x: x + at, y: y - at, z: z + at })
  expect covariance(points) == Matrix { xx: 1.0, yy: 11.0, zz: 9.0, xy: 1.0, xz: -1.0, yz: -9.0 }
}

test "it agrees with the plain version for any number of points" (extra: u8, seed: u64) {
  for at in [0.0, 5e6] {
    expect agrees_with_plain(cloud(4 + Int(extra), at, seed), 1e-13)
  }
}

test "a first point that's far from the rest costs no digits" {
  var points = cloud(5000, 0.0, 1)
  points[0] = Point { x: 1234.5, y: -987.6, z: 345.6 }
  expect agrees_with_plain(points, 1e-14)
}

test "copies of one point have exactly no spread" {
  points = List.filled(each(4..12), Point { x: 0.1, y: 5_123_456.7, z: -1e300 })
  expect covariance(points) == Matrix { xx: 0.0, yy: 0.0, zz: 0.0, xy: 0.0, xz: 0.0, yz: 0.0 }
}

test "a matrix is the same in every lane, whatever points are on either side of its patch" {
  patch = cloud(each(4, 7, 8, 9, 16, 21), 5e6, 1)
  junk = List.filled(each(1, 9), Point { x: F64.nan(), y: F64.infinity(), z: 1e300 })
  found = covariance_in(each(0..lanes), junk + patch + junk, junk.size, junk.size + patch.size)
  expect found == covariance(patch)
}

test "every point counts once, when a patch is just under or over a whole number of blocks" {
  count = each(1, 2, 3) * block_size + each(-1, 0, 1, width, width + 1)
  expect agrees_with_plain(cloud(count, 5e6, 1), 1e-14)
}
