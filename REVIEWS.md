# Reviews

## 2027-01-07, at 752452e
One small bug was found, and three things are left for the owner to decide.

### What was tried
The optimized library was called from C and from Python.
- `describe_patches`, on 6 million patches of 4 to 1,100 points and 18 of 3 to 5 million, against a
  separate version in higher precision. They had ties, repeated points, far strays, tiny tilts,
  sizes from 1e-143 to 1e143, and map coordinates. Labels and names followed README.md, away from
  boundaries. Eigenvalues agreed to 2e-14 of the largest, and directions to 5e-14.
- The ticket's six cases, level and sloping crawls with smooth and rough rock, and stations exactly
  on a plane.
- Negative, huge and zero sizes, and six callers at once.
- Speed. Half a million patches of a few dozen points were labeled in about 22 ms and described in
  84 ms, and no kind of patch was much slower.

### Bugs
1. **A station that's exactly on a sloping plane doesn't always name it by height.** This is minor.
   It was only seen from hundreds of times the patch's size away, and the answer is the cautious one.
   - Input: the patch (0,0,0), (3,0,1.125), (0,2,0.25), (3,2,1.375), from (537,-1606,0.625). All
     five points lie exactly on z = (3x + y) / 8, and an F64 holds each exactly.
   - Right answer: a ceiling with no normal. The station is 0.0625 lower than the center, and 0.0534
     is enough. NOTES.md says that a station right on a sloping plane is on neither side, so its
     height names the plane. None of README.md's three cases for `floor_or_ceiling` applies.
   - What it did: `floor_or_ceiling`. The same happens to the floor (0,1,-0.5), (-3,0,0.9375),
     (-4,1,0.75), (-1,0,0.3125), from (797,-499,0.4375).

### For the owner to decide
1. **A floor that's lower than the instrument can be named a ceiling, with no warning.** The patch
   (9.5,±0.5,-0.17), (10.5,±0.5,-0.23) is a crawl's floor that tilts 3.4 degrees away from the
   station (0,0,0). It comes back as a ceiling with a normal, since the station is under its plane.
   Roughness alone does this. Take a level crawl 0.4 m high, with patches 0.6 m wide of 36 points,
   up to 10 m from the station. With 3 cm of noise in their heights (one standard deviation), 1.5%
   got the opposite name, and with 5 cm, 7.5%. That follows the rules, since a plane with a normal
   keeps its name, but the surveyor isn't asked to sort these. Should a name that disagrees with
   the height be trusted?
2. **Height names fewer planes than the ticket asks for.** This is the open question in NOTES.md,
   and it shows in level crawls too. The patch (9.5,±0.5,-0.185), (10.5,±0.5,-0.215), from (0,0,0),
   is a floor by the ticket, and comes back as `floor_or_ceiling`. In the crawl above, that leaves
   0.3% of the patches to sort by hand with 1 cm of noise, 5% with 2 cm and 9% with 3 cm. In a smooth
   crawl that slopes by 3% it leaves 18%, but there the ticket's rule would name them wrongly.
3. **At map coordinates, a ramp of one in one is a side only about half the time.** NOTES.md allows
   1e-12 of a degree so that rounding won't make it a floor, but such coordinates are rounded by far
   more. The patch (412345,5123456,0), (412346,5123456,0), (412345,5123456.7,0.7),
   (412346,5123456.7,0.7), from (412345,5123456,5), is a floor that dips 44.999999992. With 0.6 in
   place of 0.7 it's a side. Of 5,000 ramps given in whole centimeters, 47% were floors, and none
   near the origin. The dip is right for the rounded numbers, so this isn't counted as a bug.
