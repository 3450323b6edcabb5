// What the package says about a patch, and the rule that turns eigenvalues into a label.

// The kind of surface that a patch describes.
pub type Label = wall | ridge | rubble | undecidable(Reason)

// The fewest points that can have a label. cavesurface.stet exports this, and says why.
pub const min_points = 4

// Why a patch has no label. If several of these apply, it gets the first.
pub type Reason =
  // It has fewer than `min_points` points.
  | too_few_points
  // One of its coordinates is NaN or infinite.
  | not_finite
  // All of its points are in the same place.
  | no_spread
  // Its points are so far apart, or so close, that an F64 can't hold their squared distances.
  | out_of_range

// The variance of a patch's points along each of its three principal axes, in the square of the
// points' unit.
pub data Eigenvalues { largest: F64, middle: F64, smallest: F64 }

// The answer for one patch. An undecidable patch's eigenvalues are all zero.
pub data Surface { label: Label, eigenvalues: Eigenvalues }

// An eigenvalue is large if the largest is at most this many times as big. The points then spread
// at least about a third as far along its axis as they do along the longest.
const large_ratio = 10.0

// Returns the answer for a patch whose covariance matrix has these eigenvalues, in any order.
pub fn Surface.of(a: F64, b: F64, c: F64) -> Surface {
  spec sorted = result.eigenvalues
  spec are_numbers = not a.is_nan() and not b.is_nan() and not c.is_nan()

  // The eigenvalues are the ones that were given, from largest to smallest.
  claim if are_numbers {
    sorted.largest >= sorted.middle >= sorted.smallest and are_same_three(sorted, a, b, c)
  }

  claim label_fits(result)

  // Whatever the threshold, a flat patch is never rubble, and a straight line is always a ridge.
  claim if sorted.largest > 0.0 and sorted.smallest == 0.0 { result.label is not :rubble }
  claim if sorted.largest > 0.0 and sorted.middle == 0.0 { result.label is :ridge }

  (high, low) = in_order(a, b)
  (largest, other) = in_order(high, c)
  (middle, smallest) = in_order(other, low)

  label: Label = if not is_large(middle, largest) {
    :ridge
  } else if not is_large(smallest, largest) {
    :wall
  } else {
    :rubble
  }

  Surface { label, eigenvalues: Eigenvalues { largest, middle, smallest } }
}

pub fn Surface.undecidable(reason: Reason) -> Surface {
  Surface {
    label: :undecidable(reason),
    eigenvalues: Eigenvalues { largest: 0.0, middle: 0.0, smallest: 0.0 },
  }
}

fn in_order(a: F64, b: F64) -> (F64, F64) {
  (if a > b { a } else { b }, if a > b { b } else { a })
}

fn is_large(eigenvalue: F64, largest: F64) -> Bool { large_ratio * eigenvalue >= largest }

// One large eigenvalue makes a ridge, two make a wall, and three make rubble.
pub spec fn label_fits(surface: Surface) -> Bool {
  values = surface.eigenvalues
  has_two_large = 10.0 * values.middle >= values.largest
  has_three_large = has_two_large and 10.0 * values.smallest >= values.largest

  match surface.label {
    :ridge => not has_two_large
    :wall => has_two_large and not has_three_large
    :rubble => has_three_large
    :undecidable(_) => false
  }
}

spec fn are_same_three(values: Eigenvalues, a: F64, b: F64, c: F64) -> Bool {
  three = (values.largest, values.middle, values.smallest)
  three == (a, b, c)
    or three == (a, c, b)
    or three == (b, a, c)
    or three == (b, c, a)
    or three == (c, a, b)
    or three == (c, b, a)
}
