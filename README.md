# cavesurface

Labels each patch of a cave survey as wall, ridge or rubble, from the spread of its points.
