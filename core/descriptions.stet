// Says where a labeled patch lies and which way it faces.

import ./axes { Axis, dip_of, principal_axis }
import ./covariance { Moments, Point }
import ./labels { Eigenvalues, Label, Surface }

// The whole answer for one patch. What doesn't apply to it is none.
pub data Description {
  label: Label,
  eigenvalues: Eigenvalues,
  // The mean of its points, unless it's undecidable.
  center: Point? = none,
  // Its longest principal axis, if it's a ridge.
  axis: Axis? = none,
  // Its plane, if it's a wall that has a clear one.
  plane: Plane? = none,
}

// A wall's plane goes through its center, square to its shortest principal axis.
pub data Plane {
  // How steep it is, in degrees from 0 (level) to 90.
  dip: F64,
  // The bearing of the steepest way down.
  dip_direction: F64,
}

// `surface` has to be this patch's label and eigenvalues.
pub fn Description.of(patch: [Point], surface: Surface) -> Description {
  require surface.label is :undecidable(_) or patch.size > 0

  (label, eigenvalues) = (surface.label, surface.eigenvalues)
  if label is :undecidable(_) { return Description { label, eigenvalues } }

  moments = Moments.of(patch)
  var description = Description { label, eigenvalues, center: moments.center() }
  (largest, smallest) = (eigenvalues.largest, eigenvalues.smallest)
  if label is :ridge {
    description.axis = Axis.of(principal_axis(moments.covariance, largest, largest))
  } else if label is :wall and has_clear_plane(eigenvalues) {
    (dip, dip_direction) = dip_of(principal_axis(moments.covariance, smallest, largest))
    description.plane = Plane { dip, dip_direction }
  }

  description
}

fn has_clear_plane(values: Eigenvalues) -> Bool { 2.0 * values.smallest <= values.middle }
