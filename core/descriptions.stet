// Says where a labeled patch lies and which way it faces.

import ./axes { Axis, axis_fits, principal_axis }
import ./labels { Eigenvalues, Label, Surface }
import ./moments { Moments }
import ./planes { Plane, Sight }
import ./points { Point, has_finite_coordinates }

// The whole answer for one patch. What doesn't apply to it is none.
pub data Description {
  label: Label,
  eigenvalues: Eigenvalues,
  // The mean of its points, unless it's undecidable.
  center: Point? = none,
  // Its longest principal axis, if it's a ridge.
  axis: Axis? = none,
  // Its plane, if it's a wall that has a clear one.
  plane: Plane? = none,
}

// `surface` has to be this patch's label and eigenvalues.
pub fn Description.of(patch: [Point], surface: Surface, station: Point) -> Description {
  require surface.label is :undecidable(_) or patch.size > 0

  claim result.label == surface.label and identical(result.eigenvalues, surface.eigenvalues)
  claim result.fits(station)

  (label, eigenvalues) = (surface.label, surface.eigenvalues)
  if label is :undecidable(_) { return Description { label, eigenvalues } }

  moments = Moments.of(patch)
  var description = Description { label, eigenvalues, center: moments.center() }
  (largest, smallest) = (eigenvalues.largest, eigenvalues.smallest)
  if label is :ridge {
    description.axis = Axis.of(principal_axis(moments.covariance, largest, largest))
  } else if label is :wall and has_clear_plane(eigenvalues) {
    pole = principal_axis(moments.covariance, smallest, largest)
    description.plane = Plane.of(pole, Sight.of(station, pole, moments, largest))
  }

  description
}

fn has_clear_plane(values: Eigenvalues) -> Bool { not 2.0 * values.smallest > values.middle }

// A description has just the parts that its label and its eigenvalues call for, and each is given
// by the rules. Unless its station is finite, it has no normal, and isn't a floor or a ceiling.
pub spec fn Description.fits(self, station: Point) -> Bool {
  is_unclear = 2.0 * @eigenvalues.smallest > @eigenvalues.middle

  (@center is none) == (@label is :undecidable(_))
    and (@axis is not none) == (@label is :ridge)
    and (@plane is not none) == (@label is :wall and not is_unclear)
    and (if @axis is some(axis) { axis_fits(axis) } else { true })
    and (if @plane is some(plane) {
      plane.fits()
        and (has_finite_coordinates(station)
          or (plane.normal is none and plane.name is :side | :floor_or_ceiling))
    } else {
      true
    })
}
