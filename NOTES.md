# Notes

## Open questions about the spec
None.

## Rules that must always hold
1. Every patch that I hand in gets one answer, in my order. If my patch sizes don't add up to my
   points, I'm told so, and get no answers. Otherwise, if I give stations and there are too many or
   too few, I'm told which, and get no answers.
2. A patch's whole answer depends on its own points and station alone. So a bad patch or a bad
   station never disturbs its neighbors, and a survey gets exactly the same answers in pieces as it
   does whole.
3. Both calls give a patch exactly the same label and eigenvalues, whatever its station.
4. Two large eigenvalues make a wall, one a ridge, and three rubble.
5. The eigenvalues agree, within rounding, with a plain version that takes one matrix at a time.
6. A patch with too few points, or no spread at all, is undecidable. Four points are enough, for a
   plane as well as for a label, and copies count.
7. Moving or turning a patch leaves its label alone. If its station goes with it, its center, plane,
   normal and ridge axis are carried along, within rounding. Neither holds right on a boundary.
8. A normal always points to its station's side. So a surface seen from above its plane is never a
   ceiling, nor one seen from below a floor. A station that's on the plane is on neither side.
9. Height names only a plane that isn't a side and has no normal, and never gives it one. A station
   that isn't finite never makes a plane a floor or a ceiling.
10. Every number that I'm given is finite, and I can tell what's absent from a zero.

## Other rules
- A dip or a plunge within a millionth of a degree of level or vertical is given as it was measured.
  Only its bearing is affected.
- A station's side and height are judged from the mean of the points before that's rounded to a map
  coordinate. That only shows if a patch is as small as the last digit of its coordinates.
