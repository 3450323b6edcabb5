# Reviews

## 2027-01-07, at 752452e
One small bug was found, and three things are left for the owner to decide.

### What was tried
The optimized library was called from C and from Python.
- `describe_patches`, on 6 million patches of 4 to 1,100 points and 18 of 3 to 5 million, against a
  separate version in higher precision. They had ties, repeated points, far strays, tiny tilts,
  sizes from 1e-143 to 1e143, and map coordinates. Labels and names followed README.md, away from
  boundaries. Eigenvalues agreed to 2e-14 of the largest, and directions to 5e-14.
- The ticket's six cases, level and sloping crawls with smooth and rough rock, and stations exactly
  on a plane.
- Negative, huge and zero sizes, and six callers at once.
- Speed. Half a million patches of a few dozen points were labeled in about 22 ms and described in
  84 ms, and no kind of patch was much slower.

### Bugs
1. **A station that's exactly on a sloping plane doesn't always name it by height.** This is minor.
   It was only seen from hundreds of times the patch's size away, and the answer is the cautious one.
   - Input: the patch (0,0,0), (3,0,1.125), (0,2,0.25), (3,2,1.375), from (537,-1606,0.625). All
     five points lie exactly on z = (3x + y) / 8, and an F64 holds each exactly.
   - Right answer: a ceiling with no normal. The station is 0.0625 lower than the center, and 0.0534
     is enough. NOTES.md says that a station right on a sloping plane is on neither side, so its
     height names the plane. None of README.md's three cases for `floor_or_ceiling` applies.
   - What it did: `floor_or_ceiling`. The same happens to the floor (0,1,-0.5), (-3,0,0.9375),
     (-4,1,0.75), (-1,0,0.3125), from (797,-499,0.4375).

### For the owner to decide
1. **A floor that's lower than the instrument can be named a ceiling, with no warning.** The patch
   (9.5,±0.5,-0.17), (10.5,±0.5,-0.23) is a crawl's floor that tilts 3.4 degrees away from the
   station (0,0,0). It comes back as a ceiling with a normal, since the station is under its plane.
   Roughness alone does this. Take a level crawl 0.4 m high, with patches 0.6 m wide of 36 points,
   up to 10 m from the station. With 3 cm of noise in their heights (one standard deviation), 1.5%
   got the opposite name, and with 5 cm, 7.5%. That follows the rules, since a plane with a normal
   keeps its name, but the surveyor isn't asked to sort these. Should a name that disagrees with
   the height be trusted?
2. **Height names fewer planes than the ticket asks for.** This is the open question in NOTES.md,
   and it shows in level crawls too. The patch (9.5,±0.5,-0.185), (10.5,±0.5,-0.215), from (0,0,0),
   is a floor by the ticket, and comes back as `floor_or_ceiling`. In the crawl above, that leaves
   0.3% of the patches to sort by hand with 1 cm of noise, 5% with 2 cm and 9% with 3 cm. In a smooth
   crawl that slopes by 3% it leaves 18%, but there the ticket's rule would name them wrongly.
3. **At map coordinates, a ramp of one in one is a side only about half the time.** NOTES.md allows
   1e-12 of a degree so that rounding won't make it a floor, but such coordinates are rounded by far
   more. The patch (412345,5123456,0), (412346,5123456,0), (412345,5123456.7,0.7),
   (412346,5123456.7,0.7), from (412345,5123456,5), is a floor that dips 44.999999992. With 0.6 in
   place of 0.7 it's a side. Of 5,000 ramps given in whole centimeters, 47% were floors, and none
   near the origin. The dip is right for the rounded numbers, so this isn't counted as a bug.

## 2027-01-07, second review, at 08c13d3
This one looked where the first didn't. One bug was found, and two things are left for the owner to
decide. The first review's bug is still there.

### What was tried
- The other languages. JavaScript, Wasm, Go and Rust gave the same descriptions as C, to the last
  bit, for 60,000 patches that included NaNs, infinities, strays and spreads out of range.
  JavaScript, Wasm and Rust refused bad sizes. Swift, Kotlin and other processors weren't tried.
- Half a million patches of 36 points from each of those but Rust. Describing them took 0.1 s from
  C, 1 s from Go and about 10 s from Wasm. For JavaScript, see the bug.
- README.md's examples, in a new project after `stet add`, its rates for a solid cube, and its
  figures for memory, from C.
- Every set of 4 points in a 4 by 4 by 4 grid, and of 5 or 6 in a 3 by 3 by 3 one. That's a million
  patches with many ties. Their eigenvalues, dips and bearings fitted their exact matrices.
- Both sides of each limit for `out_of_range`, and patches and stations near the largest F64.
- From C: 100 calls in a row without a leak, a call after a fork, 1 to 64 threads, huge patches
  first or last, 5 million empty ones, and points right beside memory that can't be read.
- 7 million ramps of exactly one in one, in whole coordinates. Ninety came back as floors, with dips
  such as 44.99999999999897. Each had 128 points or more, nearly all copies, and coordinates of eight
  digits or more. That's within rounding and unlike a survey, so it isn't counted as a bug.

### Bugs
1. **From JavaScript, describing half a million patches kills the caller's process.**
   - Input: build with `stet release cavesurface.stet --lib js -o DIR`, and call `describePatches`
     from node 22 with its default heap, which was 4 GB. Pass 500,000 patches of 36 points. Patch i
     has the points (i + x, y, 0.3x), for x and y in 0, 0.1, ... 0.5, and the station
     (i + 0.25, 0.25, 2). That input takes up 2 GB.
   - Right answer: 500,000 floors that dip 16.7 toward 270. SPEC.md asks for half a million patches
     of a few dozen points. README.md warns only that JavaScript is slower, and gives about 170
     bytes for each patch.
   - What it did: after about two minutes, node aborted with "JavaScript heap out of memory" and
     exit code 134. There's no error to catch. A survey at map coordinates did the same.
   - It gets through 400,000 patches in 44 s, or all of them in 61 s with an 8 GB heap.
     `labelPatches` gets through in 37 s, but the process grows by about 2 GB, where README.md says
     that it needs almost no memory beyond its answers. Wasm finishes both calls, and grows by over
     1 GB.

### For the owner to decide
1. **One stray shot changes a patch's label, with no warning.** A level grid of 6 by 6 points, 0.1 m
   apart from (0,0,0), is a floor from (0.25,0.25,1.5). Add the point (0.25,0.25,1.5), as a shot
   with a range of zero would, and it's rubble. Add (4,0.25,0) instead, as a shot through a gap
   would, and it's a level ridge. That's right for the covariance that SPEC.md asks for, but
   README.md lists far strays as tested, and doesn't tell callers to take them out first. Should it?
2. **Rubble with few points gets a plane, a name and a normal.** README.md warns about such labels,
   but not about what's built on them. Of patches of 4 points from a solid unit cube, seen from 1
   above its top, 71% got a normal, and were named as firmly as a real surface is. With 8 points it
   was 17%, and with 12, 2%. Should the warning cover planes too, or should a plane need more points?
