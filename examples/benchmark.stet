// Times half a million made-up patches, and counts those that get their true label.

import cavesurface
import ./made_up

const patch_count = 500_000

fn main() {
  survey = made_up.survey(patch_count, seed: 1)
  Console.print("{patch_count.with_commas()} patches, {survey.points.size.with_commas()} points")

  for _ in 0..5 {
    start = Clock.monotonic()
    surfaces = cavesurface.label_patches(survey.points, survey.sizes)
    elapsed = Clock.monotonic() - start

    var right = 0
    for i, shape in survey.shapes { right += Int(surfaces[i].label == shape.label) }
    Console.print("{right.with_commas()} got their true label in {elapsed}")
  }
}
