// Tests `label_patches` on generated surveys.

import cavesurface { Point, label_patches }
import random { Rng }
import /examples/made_up
import ./awkward { placed }
import ./calls { label_all, label_one }
import ./plain { is_on_a_boundary }

fn cloud(edit rng: Rng) -> List<Point> { awkward.cloud(rng.between(4, 60), edit rng) }

fn undecidable_patch(edit rng: Rng) -> List<Point> {
  var patch = cloud(edit rng)
  at = rng.below(patch.size)
  match rng.below(5) {
    0 => patch.truncate(rng.below(4))
    1 => patch = List.filled(patch.size, patch[at])
    2 => patch[at].x = F64.nan()
    3 => patch[at].y = F64.infinity()
    else => patch[at].z = 1e300
  }

  patch
}

test "made-up slabs, rods and heaps get their labels" {
  survey = made_up.survey(500, 1)
  found = label_patches(survey.points, survey.sizes)
  expect found.map(surface => surface.label) == survey.shapes.map(shape => shape.label)
}

test "eigenvalues and labels agree with the plain version" (count: u8, seed: u64) {
  var rng = random.new(seed)
  patches = List.filled_by(count % 40, _ => placed(cloud(edit rng), edit rng))
  found = label_all(patches)
  for i, patch in patches { expect plain.problem(found[i], patch, margin: 1e-13) == none }
}

// Moving a point to coordinates in the millions rounds it by about 1e-9, hence the margins.
test "moving and turning a patch leaves its label alone" (seed: u64) {
  var rng = random.new(seed)
  patches = List.filled_by(20, _ => cloud(edit rng))
  before = label_all(patches)
  after = label_all(patches.map(patch => placed(patch, edit rng)))
  for i in 0..patches.size {
    expect plain.agree(
      plain.listed(after[i].eigenvalues),
      plain.listed(before[i].eigenvalues),
      1e-6,
    )
    expect after[i].label == before[i].label
      or is_on_a_boundary(plain.listed(before[i].eigenvalues), 1e-6)
  }
}

// These turns round nothing, so the margin can be as small as it is for the plain version.
test "quarter turns, and the order of its points, leave an awkward patch's answer alone" (
  seed: u64,
) {
  var rng = random.new(seed)
  for kind in awkward.Kind.all {
    patch = awkward.patch(kind, rng.between(4, 60), edit rng)
    var turned = copy patch
    for _ in 0..rng.below(8) {
      is_around_z = rng.below(2) == 0
      for edit p in turned {
        p = if is_around_z {
          Point { x: -p.y, y: p.x, z: p.z }
        } else {
          Point { x: p.x, y: -p.z, z: p.y }
        }
      }
    }

    rng.shuffle(edit turned)
    (found, wanted) = (label_one(turned), label_one(patch))
    values = plain.listed(wanted.eigenvalues)
    expect plain.agree(plain.listed(found.eigenvalues), values, 1e-13)
    expect found.label == wanted.label or is_on_a_boundary(values, 1e-13)
  }
}

test "a patch that's a millionth away from a boundary stays on its side" (seed: u64) {
  var rng = random.new(seed)
  (over, under) = ((0.1 * (1.0 + 1e-6)).sqrt(), (0.1 * (1.0 - 1e-6)).sqrt())
  patches = [(under, under), (over, under), (over, over), (1.0, under), (1.0, over)].map(
    ((y, z)) => {
      tips = [(1.0, 0.0, 0.0), (0.0, y, 0.0), (0.0, 0.0, z)]
      star =
        tips.flat_map(((a, b, c)) => [Point { x: a, y: b, z: c }, Point { x: -a, y: -b, z: -c }])
      placed(star, edit rng)
    }
  )

  expect label_all(patches).map(found => found.label) == [:ridge, :wall, :rubble, :wall, :rubble]
}

test "undecidable patches don't change one bit of their neighbors' answers" (
  are_bad: List<Bool>,
  seed: u64,
) {
  var rng = random.new(seed)
  patches =
    are_bad.map(is_bad => if is_bad { undecidable_patch(edit rng) } else { cloud(edit rng) })
  found = label_all(patches)
  for i, patch in patches {
    expect (found[i].label is :undecidable(_)) == are_bad[i]
    expect found[i] == label_one(patch)
  }
}

test "whatever the coordinates, an answer is finite and is the patch's own" (
  patches: List<List<Point>>,
) {
  for i, found in label_all(patches) {
    expect plain.listed(found.eigenvalues).all(value => value.is_finite() and value >= 0.0)
    expect (found.label is :undecidable(_)) == (found.eigenvalues.largest == 0.0)
    expect found == label_one(patches[i])
  }
}

test "a patch's answer is its own, however the survey is divided into runs and jobs" {
  survey = made_up.whole_survey(each(1, 15, 16, 17, 33, 47, 48, 49, 150, 700), 3)
  found = label_patches(survey.points, survey.sizes)
  var start = 0
  for i, size in survey.sizes {
    expect found[i] == label_one(survey.points[start..start + size])
    start += size
  }
}

// A first point can be over four standard deviations out only if the patch has 18 points.
test "one awkward patch, in any lane, doesn't change one bit of the others' answers" {
  var rng = random.new(1)
  patches = List.filled_by(16, _ => cloud(edit rng))
  before = label_all(patches)
  kind = each(awkward.Kind.all)
  for lane in 0..16 {
    var changed = copy patches
    changed[lane] = awkward.patch(kind, 40, edit rng)
    for i, found in label_all(changed) {
      expect found == if i == lane { label_one(changed[i]) } else { before[i] }
    }
  }
}

test "in any mix of awkward patches, each has the answer that it has alone" (count: u8, seed: u64) {
  var rng = random.new(seed)
  patches = List.filled_by(count, _ => awkward.any_patch(rng.between(4, 60), edit rng))
  for i, found in label_all(patches) { expect found == label_one(patches[i]) }
}

test "awkward patches get the plain version's reasons, eigenvalues and labels" (seed: u64) {
  var rng = random.new(seed)
  patches = awkward.Kind.all.map(kind => awkward.patch(kind, rng.between(4, 60), edit rng))
  for i, found in label_all(patches) {
    expect plain.problem(found, patches[i], margin: 1e-13) == none
  }
}

test "a large patch of any kind agrees with the plain version as closely as a small one" (
  kind: awkward.Kind,
  seed: u64,
) {
  var rng = random.new(seed)
  patch = awkward.patch(kind, rng.between(60, 5000), edit rng)
  expect plain.problem(label_one(patch), patch, margin: 1e-13) == none
}

// Repeating a whole patch changes neither its center nor its spread.
test "a patch has the same eigenvalues however many times it's repeated" (seed: u64) {
  var rng = random.new(seed)
  kinds: List<awkward.Kind> = [:ordinary, :far_first, :repeating]
  patch = awkward.patch(kinds[rng.below(kinds.size)], 32, edit rng)
  found = label_all([patch, patch.repeat(rng.between(2, 1000))])
  expect plain.agree(plain.listed(found[1].eigenvalues), plain.listed(found[0].eigenvalues), 1e-13)
}

// This is the worst that we know of. The same number is added again and again, so its roundings
// don't cancel, and the first point is as far out as it can be without a second pass.
test "rounding stays small at any size, even if a patch's points repeat" (seed: u64) {
  var rng = random.new(seed)
  (distance, size) = (0.5 + rng.float(), 16 * rng.between(1, 2000))
  patch =
    List.filled_by(size, i => Point { x: if i % 16 == 0 { 0.0 } else { distance }, y: 0.0, z: 0.0 })
  wanted = [distance * distance * 15.0 / 256.0, 0.0, 0.0]
  tolerance = min(1e-15 * F64(size), 1e-13)
  expect plain.agree(plain.listed(label_one(patch).eigenvalues), wanted, tolerance)
}

test "a large patch whose points repeat has the eigenvalues that were worked out by hand" {
  patch =
    List.filled_by(32_000, i => Point { x: if i % 16 == 0 { 0.0 } else { 0.7 }, y: 0.0, z: 0.0 })
  wanted = [0.7 * 0.7 * 15.0 / 256.0, 0.0, 0.0]
  expect plain.agree(plain.listed(label_one(patch).eigenvalues), wanted, 1e-13)
}

// The rarer its first point, the farther out a patch is measured from, until it gets a second pass.
test "rounding stays small however far out a patch's first point is" (seed: u64) {
  var rng = random.new(seed)
  (distance, rare) = (0.5 + rng.float(), rng.between(1, 32))
  patch =
    List.filled_by(256, i => Point { x: if i < rare { 0.0 } else { distance }, y: 0.0, z: 0.0 })
  share = F64(rare) / 256.0
  wanted = [distance * distance * share * (1.0 - share), 0.0, 0.0]
  expect plain.agree(plain.listed(label_one(patch).eigenvalues), wanted, 1e-13)
}
