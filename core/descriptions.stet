// Says where a labeled patch lies and which way it faces.

import ./axes { Axis, principal_axis }
import ./covariance { Moments, Point }
import ./labels { Eigenvalues, Label, Surface }

// The whole answer for one patch. What doesn't apply to it is none.
pub data Description {
  label: Label,
  eigenvalues: Eigenvalues,
  // The mean of its points, unless it's undecidable.
  center: Point? = none,
  // Its longest principal axis, if it's a ridge.
  axis: Axis? = none,
}

// `surface` has to be this patch's label and eigenvalues.
pub fn Description.of(patch: [Point], surface: Surface) -> Description {
  require surface.label is :undecidable(_) or patch.size > 0

  (label, eigenvalues) = (surface.label, surface.eigenvalues)
  if label is :undecidable(_) { return Description { label, eigenvalues } }

  moments = Moments.of(patch)
  var description = Description { label, eigenvalues, center: moments.center() }
  if label is :ridge {
    largest = eigenvalues.largest
    description.axis = Axis.of(principal_axis(moments.covariance, largest, largest))
  }

  description
}
