# cavesurface

This is a Stet package for cave mapping programs. It tells you what kind of surface each part of a
survey describes.

You group your survey's points into *patches*. A patch is a cluster of points from one small piece
of rock, and usually has a few dozen. The package looks at how each patch's points are spread, and
labels it a *wall* if it's flat, a *ridge* if it's long and thin, or *rubble* if it spreads every
way. Called from Stet or C, it labels half a million patches in a fraction of a second.

There are two calls. `label_patches` gives the labels. `describe_patches` also says where each
surface lies and which way it faces, so that you can tell a floor from a ceiling. The section
[What's proved and what's only tested](#whats-proved-and-whats-only-tested) says how far you can
rely on them.

## Labeling a survey
In your project's folder, add the package with `stet add PATH/TO/THIS/FOLDER caves/cavesurface`.
Then pass all your points in one list, patch after patch, and the size of each patch in another.
To try it, save this as example.stet, and run `stet run example.stet`.

```stet
import caves/cavesurface { Point }

fn main() {
  points = [
    // The first patch is a square, and the second is a single point.
    Point { x: 0.0, y: 0.0, z: 0.0 },
    Point { x: 2.0, y: 0.0, z: 0.0 },
    Point { x: 0.0, y: 0.0, z: 2.0 },
    Point { x: 2.0, y: 0.0, z: 2.0 },
    Point { x: 7.0, y: 7.0, z: 7.0 },
  ]

  for surface in cavesurface.label_patches(points, [4, 1]) {
    values = surface.eigenvalues
    Console.print("{surface.label}: {values.largest} {values.middle} {values.smallest}")
  }
}
```

It prints each patch's label, and then three numbers that say how far its points spread.

```text
wall: 1 1 0
undecidable(too_few_points): 0 0 0
```

The call fails with a `SizeMismatch` if the sizes don't add up to the number of points. All three
coordinates have to be in the same unit. Map coordinates in the millions are fine as they are.
For a longer example, run `stet run examples/demo.stet` in this folder.

### The labels
A patch has three *principal axes*, which are square to each other. Its points spread most along the
longest, and least along the shortest. Its three *eigenvalues* are the variances of its points along
those axes (divided by n, not n - 1). One is *large* if it's at least a tenth of the largest.

| Label | When |
|-|-|
| `ridge` | One eigenvalue is large. |
| `wall` | Two are large. Any flat surface counts, so floors and ceilings are walls too. |
| `rubble` | All three are large. |
| `undecidable(too_few_points)` | The patch has fewer than 4 points. |
| `undecidable(not_finite)` | A coordinate is NaN or infinite. |
| `undecidable(no_spread)` | All its points are exactly the same. |
| `undecidable(out_of_range)` | Its total variance is over 1e290 or under 1e-290, near the ends of an F64's range. |

An undecidable patch gets the first reason that applies, and zeros for its eigenvalues. It never
disturbs the other patches.

### Strays and small patches
**Every point counts, so take out strays and dropped returns first.** A stray is a bad shot. Just
one can change a patch's label, and its center, plane and axis with it. Nothing in the answer warns
you. A level grid of 6 by 6 points, 0.1 m apart, is a wall. Add one point 1.5 m over its middle, as
a dropped return with a range of zero would from an instrument there, and it's rubble. Add one level
with it and 3.5 m past its edge instead, as a shot through a gap would, and it's a ridge.

**Labels, planes, names and normals from under about a dozen points are unreliable.** Four points
are enough to get all of them, and copies of a point count. But a few points from a heap of rubble
often happen to lie near a plane. They're then called a wall, and `describe_patches` names it and
says which way it faces as firmly as it would for a real surface. This is what happens to points
from a solid cube, which should all be rubble:

| Points in the patch | Labeled rubble | Given a named plane with a normal |
|-|-|-|
| 4 | 17% | 71% |
| 8 | 82% | 17% |
| 12 | 98% | 2% |

## Finding where a surface lies and which way it faces
`describe_patches` also takes one *station* for each patch, which is where the instrument stood, in
open air. Here x is east, y is north and z is up. Angles are in degrees, and bearings run clockwise
from north, from 0 up to but not including 360.

```stet
import caves/cavesurface { Point }

fn main() {
  points = [
    // The first patch slopes down to the east, and the second is a line.
    Point { x: 0.0, y: 0.0, z: 3.0 },
    Point { x: 0.0, y: 5.0, z: 3.0 },
    Point { x: 4.0, y: 0.0, z: 0.0 },
    Point { x: 4.0, y: 5.0, z: 0.0 },
    Point { x: 0.0, y: 0.0, z: 0.0 },
    Point { x: 3.0, y: 4.0, z: 5.0 },
    Point { x: 6.0, y: 8.0, z: 10.0 },
    Point { x: 9.0, y: 12.0, z: 15.0 },
  ]

  station = Point { x: 2.0, y: 2.5, z: 5.0 }
  for found in cavesurface.describe_patches(points, [4, 4], [station, station]) {
    center = found.center else continue
    Console.print("{found.label} at {center.x} {center.y} {center.z}")
    if found.axis is some(axis) {
      Console.print("  plunges {axis.plunge.round()} toward {axis.trend.round()}")
    }

    if found.plane is some(plane) {
      Console.print("  {plane.name}, dips {plane.dip.round()} toward {plane.dip_direction.round()}")
      if plane.normal is some(normal) {
        Console.print("  faces {normal.x.round_to(3)} {normal.y.round_to(3)} {normal.z.round_to(3)}")
      }
    }
  }
}
```

It prints this:

```text
wall at 2 2.5 1.5
  floor, dips 37 toward 90
  faces 0.6 0 0.8
ridge at 4.5 6 7.5
  plunges 45 toward 217
```

The call fails with a `SizeMismatch` as the first one does. Otherwise it fails with a
`StationMismatch` if there are `too_few_stations` or `too_many_stations`.

Each patch gets the same `label` and `eigenvalues` as from `label_patches`, and then these. Whatever
doesn't apply is `none`, and every number that's given is finite.

| Field | Who gets it | What it is |
|-|-|-|
| `center` | Any patch that isn't undecidable | It's the mean of the patch's points. |
| `axis` | A ridge | It's the longest principal axis. Its `plunge` is from 0 (level) to 90, and its `trend` is the bearing in which it goes down. |
| `plane` | A wall, unless its smallest eigenvalue is over half its middle one | It goes through the center, square to the shortest principal axis. Its `dip` is from 0 (level) to 90, and its `dip_direction` is the bearing of the steepest way down. |
| `plane.normal` | A plane, unless its station isn't finite or is too near it | It's the unit vector that's square to the plane, on the station's side. |
| `plane.name` | Every plane | It's `side`, `floor`, `ceiling` or `floor_or_ceiling`, by the rules below. |

A station is too near if its distance from the plane is under a thirtieth of the larger of two
lengths: its distance from the center, and the square root of the largest eigenvalue. In a low
crawl, most of the floor and the roof are seen almost edge on, and so get no normal.

### How a plane gets its name
The first of these rules that applies gives the name.

1. A plane that dips 45 or more is a `side`.
2. A plane that has a normal is a `floor` if that points upward, and a `ceiling` if it points
   downward.
3. A plane is `floor_or_ceiling` if its station's height can't settle it. That's so in any of these
   cases:
   - A coordinate of the station isn't finite.
   - The heights of the station and the center differ by less than a thirtieth of the square root of
     the largest eigenvalue.
   - The station is higher than the center but under the plane, or lower but over it. In a crawl
     that goes downhill, the roof ahead is lower than the instrument, and that doesn't make it a
     floor. This can also happen to a rough patch in a level crawl, if its plane is tilted enough.
     A station that's *on* the plane is neither under it nor over it. That means that its distance
     from the plane is at most 1e-12 of its distance from the center.
4. Any other plane is named by height. It's a `floor` if its station is higher than its center, and
   a `ceiling` if it's lower, however far off the station is. It still has no normal, so you can
   tell how it got its name.

### Angles near a boundary
A dip within a millionth of a degree of 45 is given as exactly 45, and so is a side. Its normal and
dip direction stay as measured, and so does any plunge. That keeps a ramp of one in one a side at
map coordinates, which an F64 rounds by up to a billionth of a meter. But at such coordinates, a
patch that's only a few centimeters across can still fall either way. That was seen at 1 cm across
with a northing of 5,000 km, and at 3 cm with one of 9,000 km.

A vertical wall or a level ridge has two bearings, and gets the one under 180. A level wall or a
vertical ridge has none, and gets 0. Level and vertical mean within a millionth of a degree. A
bearing that close below 360 is given as 0, as is one that close below 180 where there are two.

### Rough rock
**On rough rock a floor can be named a ceiling, or a ceiling a floor, and nothing in the answer
warns you.** That goes for a name that comes with a normal, which then points into the rock, and for
one that went by height. Roughness tilts a patch's plane. If the patch is seen almost edge on, a
small tilt puts the station on the wrong side of that plane, and one patch can't settle it. Seen
from (0,0,0), the patch (9.5,±0.5,-0.17), (10.5,±0.5,-0.23) is a ceiling with a normal. It could be
a smooth roof going downhill, or a rough floor.

The table shows how many patches got the opposite name in a made-up crawl, 0.4 m high, with the
station half way up. They were 0.6 m wide, had 36 points, and lay up to 10 m from the station. Noise
is the standard deviation of the points' heights. examples/rough_crawls.stet makes these figures,
from 200,000 patches each.

| Crawl | Noise | Wrong, with a normal | Wrong, by height | Wrong either way, if within 2 m | Wrong either way, if 1.2 m wide with 121 points |
|-|-|-|-|-|-|
| Level | 1 cm | 0 | 0 | 0 | 0 |
| Level | 2 cm | 0.01% | 0 | 0 | 0 |
| Level | 3 cm | 0.4% | 0 | 0 | 0 |
| Level | 5 cm | 4.5% | 0 | 0.005% | 0 |
| 3% grade | 1 cm | 0 | 0.04% | 0 | 0 |
| 3% grade | 2 cm | 0.01% | 1.1% | 0 | 0 |
| 3% grade | 3 cm | 0.4% | 2.4% | 0 | 0.02% |
| 3% grade | 5 cm | 4.6% | 3.0% | 0.01% | 0.4% |
| 10% grade | 2 cm | 0.01% | 1.2% | 0 | 0 |
| 10% grade | 5 cm | 4.6% | 4.9% | 0.01% | 0.3% |

To get fewer wrong names, or to find them:
- Set stations closer together, and describe each patch from the nearest one that saw it.
- Group the points into wider patches, which roughness tilts less.
- In a level passage, distrust a ceiling whose center is lower than its station, and a floor whose
  center is higher. On a grade either can be right, so compare a far patch with its neighbors, or
  with the line from one station to the next.

## Speed
The package forms each patch's covariance matrix, and finds its eigenvalues by Jacobi rotations. It
works on sixteen matrices side by side, in the lanes of the processor's vector instructions.

Labeling a made-up survey of half a million patches and 17 million points takes about 9 ms on four
cores of a 2.1 GHz Xeon with AVX-512, where only reading its points from memory takes 6 to 7 ms. It
takes 10 ms with AVX2 alone, and 32 ms on one core. A single patch takes about half a microsecond.
The call uses every core, unless `STET_CORES` says otherwise. This command times it:

    stet build examples/benchmark.stet -o tmp/benchmark && tmp/benchmark

Add `tiny`, `small`, `sparse`, `dense` or `giant` to time another kind of survey.

Describing the same survey takes about 50 ms, or 140 ms on one core.
examples/describe_benchmark.stet times that.

The sums and rotations use fused multiply-adds. JavaScript, Wasm and x86 processors without AVX2
work those out in software, so expect them to be many times slower.

## Memory
What a call needs, on top of your own points, depends on the language that you call it from.

| From | What a call needs |
|-|-|
| Stet or C | Your points aren't copied. Labeling needs almost nothing beyond its answers, which are 32 bytes each, and describing needs about 170 bytes for each patch. |
| JavaScript | Either call copies every point, at about 105 bytes each. Describing needs about 1 KB more for each patch. |
| Wasm | Either call copies every point. Describing half a million patches of 36 points grows the process by nearly 2 GB, but gets through under Node 22. |
| Any other language | It hasn't been measured, so allow for a copy of your points. |

**Under Node, a JavaScript call that's too large for the heap kills your process,** with "heap out
of memory" and no error to catch. The heap has to hold your points and their copies, so allow 220
bytes for each point and 1 KB for each patch. Node 22's default heap is 4 GB, or less on a small
machine. With nothing else in it, **the limit for one call is about 450,000 patches of 36 points.**

So hand in a large survey in pieces. It gets exactly the answers that it would get whole, and the
heap only has to hold your own points, the answers and one piece. Build the package with
`stet release cavesurface.stet --lib js -o dist`, and call this in place of `describePatches`:

```js
import { describePatches } from "./dist/index.js";

export function describeInPieces(points, sizes, stations, pieceSize = 100_000) {
  const pieces = [];
  let first = 0, start = 0, end = 0;
  for (let next = 0; next < sizes.length; next++) {
    // A piece ends between two patches, once it has enough points.
    if (end - start >= pieceSize) {
      const piece = points.slice(start, end);
      pieces.push(describePatches(piece, sizes.slice(first, next), stations.slice(first, next)));
      [first, start] = [next, end];
    }

    end += sizes[next];
  }

  // The last piece takes all that's left, so extra points or stations are still refused.
  pieces.push(describePatches(points.slice(start), sizes.slice(first), stations.slice(first)));
  return pieces.flat();
}
```

`labelPatches` can be called in pieces in the same way. Never split a patch between two calls.

## What's proved and what's only tested
The proofs show where each answer comes from, and that its parts fit together. That its numbers are
accurate is only tested, and so is telling a floor from a ceiling. The proofs take Stet's standard
library on trust, and that parallel work gives a plain loop's result.

**These are proved of `label_patches`,** for every input:
- The call ends, and doesn't panic. It fails exactly when the sizes don't add up, and says which way
  they're off. Otherwise it gives one answer for each patch, in your order.
- A patch's answer depends on its own points alone. It's the same, to the last bit, alone and in any
  survey, whether that's handed in whole or in pieces.
- A patch is reported as `too_few_points`, `not_finite` or `no_spread` exactly when that's the first
  reason in the table of labels that applies to its points.
- Any other patch is `out_of_range` exactly when its total variance, as the package works it out,
  isn't between 1e-290 and 1e290.
- An answer is either undecidable, with zeros, or has the label that the table gives for the
  eigenvalues beside it. Those are in order. None is negative or NaN, but only because the last step
  turns any such number into zero.

The proofs tie each answer to a model of one patch (core/covariance_model.stet and
core/jacobi_model.stet). The model repeats the code's arithmetic, and shares its formulas for a
rotation and for when to stop. A change to the arithmetic has to be made in the model too.

**These are proved of `describe_patches`,** for every input:
- The call ends, and doesn't panic. It fails exactly when the sizes don't add up or the number of
  stations is wrong, and says which way, with the sizes first. Otherwise it gives one answer for
  each patch, in your order.
- Both calls give a patch the same label and eigenvalues, to the last bit, whatever its station.
- A patch's whole answer depends on its own points and station alone, to the last bit. So a survey
  that's handed in in pieces gets exactly the answers that it gets whole.
- A patch has a center, an axis or a plane exactly when the table of fields says so. A station that
  isn't finite gives no normal, and never makes a plane a floor or a ceiling.
- A plane is a side exactly when its `dip` is 45 or more. Otherwise, if it has a normal, it's a
  floor if that points upward, and a ceiling if not.
- No `dip` is within a millionth of a degree of 45, unless it's exactly 45.
- A bearing is from 0 up to 360. It's under 180 for a vertical wall or a level ridge, and 0 for a
  level wall or a vertical ridge. It's never NaN, but only because the last step turns any such
  number into zero.

**Two more rules are partly proved.** They start from the patch's center, plane and size. Finding
those, and handing them to the rules along with the station, is only tested. So the proofs wouldn't
notice a slip there that swapped floors and ceilings.
- A plane that isn't a side and has no normal is named by rules 3 and 4 above. They never name a
  floor that's higher than its station, or a ceiling that's lower. A normal overrules height,
  though, so a ceiling that has one can be lower than its station, and a floor higher.
- A normal never points away from its station. That's checked on every call.

**These are only tested:**
- The eigenvalues and the total variance are the right ones, and the eigenvalues are finite. They
  agree with a plain version (tests/plain.stet) to within 1e-13 of the largest, so read one that's
  smaller than that as zero. That's tested on patches of up to 200,000 points, whether they're
  scattered or the same few repeat.
- A patch with a label has an eigenvalue above zero.
- Moving or turning a patch leaves its label alone, away from a boundary. Moving a patch rounds its
  coordinates, so the boundary is as wide as that rounding is beside the patch's size.
- Centers, angles and normals are the right ones, and are finite. A dip or a plunge is from 0 to 90,
  and the right stations are judged too near. All these agree with a second plain version
  (tests/plain_geometry.stet). Directions agree to within 1e-12, away from the special cases for
  bearings and for a dip of 45.
- A ramp of one in one is a side at map coordinates. That's tested on square patches from 10 cm
  across, with northings up to 10,000 km.
- A surface seen from above its plane is never a ceiling, nor one seen from below a floor. A station
  that's on the plane is on neither side. That's the plane that fits the points, which on rough rock
  may not be the true surface.
- Moving or turning a patch with its station carries its center, plane, normal and axis along.

test/half_million.sh also checks the optimized builds, with and without AVX-512. Each patch's
answers from both calls are compared with the plain versions, and with its own answers when alone.
It has two surveys of half a million patches, one of 200,000 awkward ones (with NaNs, infinities,
far strays, repeated points, and spreads in and out of range), and three with huge patches, alone
or among small ones. For a patch with a stray, that only shows that the arithmetic is right. The
stray still counts, and can change the label.

test/node.sh runs this page's `describeInPieces` under Node, on a small heap, and compares its
answers with those of one call. slow/node_half_million.sh runs it on half a million patches. The
proofs don't cover that function, or the generated JavaScript.

## Working on the package
To check a change, run `stet prove --thorough` and then `stet test --thorough --scripts`. NOTES.md
lists the rules that must always hold.

| Where | What's there |
|-|-|
| cavesurface.stet | The two calls, with their types and their claims |
| core/answer_specs.stet, proved.stet | What those claims mean, and the proofs that compare two calls |
| core/plan.stet, core/jobs.stet | Dividing a survey among cores and vector lanes |
| core/covariance.stet, core/jacobi.stet, core/labels.stet | From points to matrices, eigenvalues and labels |
| core/descriptions.stet, core/moments.stet, core/axes.stet, core/planes.stet | From a labeled patch to its center, angles, normal and name |
| tests/labeled_patches.tests, tests/described_patches.tests | Each call's cases that were worked out by hand |
| tests/labeled_surveys.tests, tests/described_surveys.tests | Each call's tests on generated surveys |
