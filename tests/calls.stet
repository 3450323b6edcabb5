// Calls the package in the ways that several tests need.

import cavesurface { Description, Point, Surface, describe_patches, label_patches }
import ./plain_geometry

pub fn label_all(patches: [List<Point>]) -> List<Surface> {
  label_patches(patches.flatten(), patches.map(patch => patch.size))
}

pub fn label_one(patch: [Point]) -> Surface { label_patches(patch, [patch.size])[0] }

pub fn describe(patch: [Point], station: Point) -> Description {
  describe_patches(patch, [patch.size], [station])[0]
}

// Says what's wrong with the description that a patch got in a survey, if anything. It has to be
// the plain version's, and the one that the patch has alone, with the other call's label and
// eigenvalues.
pub fn description_problem(
  described: Description,
  labeled: Surface,
  patch: [Point],
  station: Point,
) -> Text? {
  if described.label != labeled.label or described.eigenvalues != labeled.eigenvalues {
    return "the two calls disagree"
  }

  if described != describe(patch, station) { return "it has another description when it's alone" }

  plain_geometry.problem(described, patch, station)
}
