// Says what the claims of `label_patches` and `describe_patches` mean. It's only for proofs, and
// takes one patch at a time.

import ./covariance { matrix_of }
import ./labels { Eigenvalues, Reason, Surface, label_fits }
import ./points { Point, are_all_the_same, are_finite }

// The points that the caller handed in as patch number `i`.
pub spec fn patch_at(points: [Point], sizes: [Size], i: Int) -> [Point] {
  require 0 <= i < sizes.size, sizes.sum() == points.size

  start = sizes[..i].sum()
  points[start..start + sizes[i]]
}

// The answer that the code works out for one patch, with no other patches in sight.
pub spec fn answer_for(patch: [Point]) -> Surface {
  if patch.size <= 3 { return Surface.undecidable(:too_few_points) }

  outcome = matrix_of(patch).outcome()
  (a, b, c) = outcome.eigenvalues
  if outcome.is_in_range { Surface.of(a, b, c) } else { Surface.undecidable(reason_for(patch)) }
}

// An answer is either undecidable, for the first reason that applies and with zeros for its
// eigenvalues, or has the label that its eigenvalues call for. Those are in order, and none is
// negative or NaN. Only a patch of four or more finite points, not all the same, has a label.
pub spec fn answer_fits(surface: Surface, patch: [Point]) -> Bool {
  values = surface.eigenvalues
  if surface.label is :undecidable(reason) {
    reason == reason_for(patch)
      and values == Eigenvalues { largest: 0.0, middle: 0.0, smallest: 0.0 }
  } else {
    patch.size > 3
      and are_finite(patch)
      and not are_all_the_same(patch)
      and label_fits(surface)
      and values.largest >= values.middle >= values.smallest >= 0.0
  }
}

// The reason that a patch has to be given, if it's undecidable.
pub spec fn reason_for(patch: [Point]) -> Reason {
  if patch.size <= 3 {
    :too_few_points
  } else if not are_finite(patch) {
    :not_finite
  } else if are_all_the_same(patch) {
    :no_spread
  } else {
    :out_of_range
  }
}
