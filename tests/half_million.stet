// Labels and describes made-up surveys of up to half a million patches, each in one call, and
// checks every answer. It's run by test/half_million.sh.

import cavesurface { Point, describe_patches, label_patches }
import parallel
import random
import /examples/made_up { Survey, spoil }
import ./awkward { Kind }
import ./calls { description_problem, label_one }
import ./plain

const patch_count = 500_000

// Every patch whose number is a multiple of this is spoiled. It's odd, so each lane gets its turn.
const spoiled_step = 101

type WrongAnswer { patch: Int, problem: Text }

WrongAnswer is Shown {
  fn text(self) -> Text { "patch {@patch} is wrong: {@problem}" }
}

fn main() {
  check(spoiled_survey())
  check(made_up.whole_survey(patch_count, seed: 3))
  check(awkward_survey())
  for small_count in [0, 7, 5000] { check(lopsided_survey(small_count)) }
}

fn check(survey: Survey) {
  var starts = List<Size>(), start: Size = 0, stations = List<Point>(), rng = random.new(6)
  for size in survey.sizes {
    starts.push(start)
    stations.push(awkward.station(survey.points[start..start + size], edit rng))
    start += size
  }

  surfaces = label_patches(survey.points, survey.sizes)
  descriptions = describe_patches(survey.points, survey.sizes, stations)
  parallel.each_index(survey.sizes.size, i => {
    patch = survey.points[starts[i]..starts[i] + survey.sizes[i]]
    if surfaces[i] != label_one(patch) {
      fail WrongAnswer { patch: i, problem: "it has another answer when it's alone" }
    }

    if plain.problem(surfaces[i], patch) is some(problem) { fail WrongAnswer { patch: i, problem } }
    if description_problem(descriptions[i], surfaces[i], patch, stations[i]) is some(problem) {
      fail WrongAnswer { patch: i, problem }
    }
  })

  Console.print("All {surfaces.size.with_commas()} answers are right.")
}

// Every kind of awkward patch, mixed at random, so that each is beside the others in every lane.
fn awkward_survey() -> Survey {
  var rng = random.new(4), survey = Survey {}
  for _ in 0..200_000 {
    add(edit survey, awkward.any_patch(rng.between(4, 70), edit rng))
  }

  survey
}

// Two huge patches of each kind, with small ones between the pairs. The survey begins and ends with
// a pair. A huge patch cuts its job short, and its lane goes on long after the others.
fn lopsided_survey(small_count: Size) -> Survey {
  var rng = random.new(5), survey = Survey {}
  for i, kind in Kind.all {
    for _ in 0..if i == 0 { 0 } else { small_count } {
      add(edit survey, awkward.any_patch(rng.between(4, 12), edit rng))
    }

    for _ in 0..2 {
      add(edit survey, awkward.patch(kind, rng.between(50_000, 200_000), edit rng))
    }
  }

  survey
}

fn add(edit survey: Survey, patch: [Point]) {
  survey.points.extend(patch)
  survey.sizes.push(patch.size)
}

fn spoiled_survey() -> Survey {
  var survey = made_up.survey(patch_count, seed: 2), start: Size = 0, rng = random.new(7)
  for i, size in survey.sizes {
    if i % spoiled_step == 0 { spoil(edit survey.points[start..start + size], edit rng) }
    start += size
  }

  survey
}
