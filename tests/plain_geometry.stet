// The plain version of `describe_patches`, for one patch. It follows the README's words, and calls
// none of the package's code.

import arrays
import cavesurface { Description, Point }
import ./plain

// Says what's wrong with a patch's description, if anything. The label and the eigenvalues are
// taken as given, since they're checked elsewhere.
pub fn problem(found: Description, patch: [Point]) -> Text? {
  if found.label is :undecidable(_) {
    is_bare = found == Description { label: found.label, eigenvalues: found.eigenvalues }
    return if is_bare { none } else { "it's undecidable, and should have nothing more" }
  }

  center = found.center else return "it should have a center"
  size = found.eigenvalues.largest.sqrt()
  if not is_center(center, patch, size) { return "its center is wrong" }

  none
}

pub fn listed(point: Point) -> [F64; 3] { [point.x, point.y, point.z] }

// Returns the way from the mean of the points to `to`, without rounding that mean to a coordinate.
fn from_center(patch: [Point], to: Point) -> [F64; 3] {
  first = listed(patch[0])
  arrays.map([0, 1, 2], i => {
    (listed(to)[i] - first[i]) - plain.mean(patch.map(point => listed(point)[i] - first[i]))
  })
}

// A center can be off by its own last digit, and by rounding in the patch's size.
fn is_center(center: Point, patch: [Point], size: F64) -> Bool {
  error = from_center(patch, center)
  [0, 1, 2].all(i => error[i].abs() <= F64.epsilon() * listed(center)[i].abs() + 1e-12 * size)
    and listed(center).all(value => value.is_finite())
}
