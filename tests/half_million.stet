// Labels and describes made-up surveys of up to half a million patches, each in one call, and
// checks every answer. It's run by test/half_million.sh.

import cavesurface { Label, Point, Surface, describe_patches, label_patches }
import parallel
import random
import /examples/made_up { Survey }
import ./awkward { Kind }
import ./plain
import ./plain_geometry

const patch_count = 500_000

// Every patch whose number is a multiple of this is spoiled. It's odd, so each lane gets its turn.
const spoiled_step = 101

type WrongAnswer { patch: Int, problem: Text }

WrongAnswer is Shown {
  fn text(self) -> Text { "patch {@patch} is wrong: {@problem}" }
}

fn main() {
  check(spoiled_survey())
  check(made_up.whole_survey(patch_count, seed: 3))
  check(awkward_survey())
  for small_count in [0, 7, 5000] { check(lopsided_survey(small_count)) }
}

fn check(survey: Survey) {
  var starts = List<Size>(), start: Size = 0, stations = List<Point>(), rng = random.new(6)
  for size in survey.sizes {
    starts.push(start)
    stations.push(awkward.station(survey.points[start..start + size], edit rng))
    start += size
  }

  surfaces = label_patches(survey.points, survey.sizes)
  descriptions = describe_patches(survey.points, survey.sizes, stations)
  parallel.each_index(survey.sizes.size, i => {
    patch = survey.points[starts[i]..starts[i] + survey.sizes[i]]
    found = surfaces[i]
    if found != label_patches(patch, [patch.size])[0] {
      fail WrongAnswer { patch: i, problem: "it has another answer when it's alone" }
    }

    reason = plain.reason(patch)
    wanted = if reason is not none { [0.0; 3] } else { plain.eigenvalues(plain.covariance(patch)) }
    if not plain.agree(plain.listed(found.eigenvalues), wanted, 1e-13) {
      fail WrongAnswer { patch: i, problem: "its eigenvalues should be {wanted}" }
    }

    label: Label = if reason is some(why) { :undecidable(why) } else { plain.label(wanted) }
    if found.label != label {
      fail WrongAnswer { patch: i, problem: "it should be {label}" }
    }

    described = descriptions[i]
    if (Surface { label: described.label, eigenvalues: described.eigenvalues }) != found {
      fail WrongAnswer { patch: i, problem: "the two calls disagree" }
    }

    if described != describe_patches(patch, [patch.size], [stations[i]])[0] {
      fail WrongAnswer { patch: i, problem: "it has another description when it's alone" }
    }

    if plain_geometry.problem(described, patch, stations[i]) is some(problem) {
      fail WrongAnswer { patch: i, problem }
    }
  })

  Console.print("All {surfaces.size.with_commas()} answers are right.")
}

// Every kind of awkward patch, mixed at random, so that each is beside the others in every lane.
fn awkward_survey() -> Survey {
  var rng = random.new(4), survey = Survey {}
  for _ in 0..200_000 {
    add(edit survey, awkward.any_patch(rng.between(4, 70), edit rng))
  }

  survey
}

// Two huge patches of each kind, with small ones between the pairs. The survey begins and ends with
// a pair. A huge patch cuts its job short, and its lane goes on long after the others.
fn lopsided_survey(small_count: Size) -> Survey {
  var rng = random.new(5), survey = Survey {}
  for i, kind in Kind.all {
    for _ in 0..if i == 0 { 0 } else { small_count } {
      add(edit survey, awkward.any_patch(rng.between(4, 12), edit rng))
    }

    for _ in 0..2 {
      add(edit survey, awkward.patch(kind, rng.between(50_000, 200_000), edit rng))
    }
  }

  survey
}

fn add(edit survey: Survey, patch: [Point]) {
  survey.points.extend(patch)
  survey.sizes.push(patch.size)
}

fn spoiled_survey() -> Survey {
  var survey = made_up.survey(patch_count, seed: 2), start: Size = 0
  for i, size in survey.sizes {
    if i % spoiled_step == 0 { spoil(edit survey.points[start..start + size], i) }
    start += size
  }

  survey
}

fn spoil(edit patch: [Point], number: Int) {
  if number % 2 == 0 { patch.fill(patch[0]) } else { patch[number % patch.size].y = F64.nan() }
}
