// Labels each patch of a cave survey as wall, ridge or rubble, from the spread of its points.

pub module

import ./core/labels

pub type Label = labels.Label
pub type Reason = labels.Reason
pub type Eigenvalues = labels.Eigenvalues
pub type Surface = labels.Surface
