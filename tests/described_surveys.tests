// Tests `describe_patches` on generated surveys.

import cavesurface { Point, Surface, describe_patches, label_patches }
import random
import ./awkward
import ./plain_geometry

// Each patch has to have the plain version's answer, the other call's label and eigenvalues, and
// the answer that it has alone.
fn check(patches: [List<Point>], stations: [Point]) {
  points = patches.flatten()
  sizes: List<Size> = patches.map(patch => patch.size)
  (found, labeled) = (describe_patches(points, sizes, stations), label_patches(points, sizes))
  expect found.size == patches.size
  for i, patch in patches {
    expect plain_geometry.problem(found[i], patch, stations[i]) == none
    expect Surface { label: found[i].label, eigenvalues: found[i].eigenvalues } == labeled[i]
    expect found[i] == describe_patches(patch, [patch.size], [stations[i]])[0]
  }
}

test "any mix of awkward patches and stations is described rightly" (count: u8, seed: u64) {
  var rng = random.new(seed)
  patches = List.filled_by(count % 64, _ => awkward.any_patch(rng.between(4, 60), edit rng))
  check(patches, patches.map(patch => awkward.station(patch, edit rng)))
}

test "a large patch of any kind is described rightly" (kind: awkward.Kind, seed: u64) {
  var rng = random.new(seed)
  patch = awkward.patch(kind, rng.between(60, 3000), edit rng)
  check([patch], [awkward.station(patch, edit rng)])
}

test "whatever the coordinates, a patch is described rightly" (sights: List<(List<Point>, Point)>) {
  check(sights.map(sight => sight.0), sights.map(sight => sight.1))
}
