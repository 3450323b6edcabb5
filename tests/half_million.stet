// Labels two surveys of half a million made-up patches, each in one call, and checks every answer.
// It's run by test/half_million.sh.

import cavesurface { Label, Point, label_patches }
import parallel
import /examples/made_up { Survey }
import ./plain

const patch_count = 500_000

// Every patch whose number is a multiple of this is spoiled. It's odd, so each lane gets its turn.
const spoiled_step = 101

type WrongAnswer { patch: Int, problem: Text }

WrongAnswer is Shown {
  fn text(self) -> Text { "patch {@patch} is wrong: {@problem}" }
}

fn main() {
  check(spoiled_survey())
  check(made_up.whole_survey(patch_count, seed: 3))
}

fn check(survey: Survey) {
  var starts = List<Size>(), start: Size = 0
  for size in survey.sizes {
    starts.push(start)
    start += size
  }

  surfaces = label_patches(survey.points, survey.sizes)
  parallel.each_index(patch_count, i => {
    patch = survey.points[starts[i]..starts[i] + survey.sizes[i]]
    found = surfaces[i]
    if found != label_patches(patch, [patch.size])[0] {
      fail WrongAnswer { patch: i, problem: "it has another answer when it's alone" }
    }

    reason = plain.reason(patch)
    wanted = if reason is not none { [0.0; 3] } else { plain.eigenvalues(plain.covariance(patch)) }
    if not plain.agree(plain.listed(found.eigenvalues), wanted, 1e-13) {
      fail WrongAnswer { patch: i, problem: "its eigenvalues should be {wanted}" }
    }

    label: Label = if reason is some(why) { :undecidable(why) } else { plain.label(wanted) }
    if found.label != label {
      fail WrongAnswer { patch: i, problem: "it should be {label}" }
    }
  })

  Console.print("All {surfaces.size.with_commas()} answers are right.")
}

fn spoiled_survey() -> Survey {
  var survey = made_up.survey(patch_count, seed: 2), start: Size = 0
  for i, size in survey.sizes {
    if i % spoiled_step == 0 { spoil(edit survey.points[start..start + size], i) }
    start += size
  }

  survey
}

fn spoil(edit patch: [Point], number: Int) {
  if number % 2 == 0 { patch.fill(patch[0]) } else { patch[number % patch.size].y = F64.nan() }
}
