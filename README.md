# cavesurface

A Stet package that labels each patch of a cave survey as wall, ridge or rubble. It forms each
patch's covariance matrix, and finds its three eigenvalues by Jacobi rotations, with sixteen matrices
side by side in vector lanes.

## Using it
Add it to your project with `stet add PATH/TO/THIS/FOLDER caves/cavesurface`. Then pass all your
points in one list, patch after patch, and the size of each patch in another.

```stet
import caves/cavesurface { Point }

fn main() {
  points = [
    // The first patch is a square, and the second is a single point.
    Point { x: 0.0, y: 0.0, z: 0.0 },
    Point { x: 2.0, y: 0.0, z: 0.0 },
    Point { x: 0.0, y: 0.0, z: 2.0 },
    Point { x: 2.0, y: 0.0, z: 2.0 },
    Point { x: 7.0, y: 7.0, z: 7.0 },
  ]

  for surface in cavesurface.label_patches(points, [4, 1]) {
    values = surface.eigenvalues
    Console.print("{surface.label}: {values.largest} {values.middle} {values.smallest}")
  }
}
```
```text
wall: 1 1 0
undecidable(too_few_points): 0 0 0
```

The call fails with a `SizeMismatch` if the sizes don't add up to the number of points. All three
coordinates have to be in the same unit. Map coordinates in the millions are fine as they are.
For a longer example, try `stet run examples/demo.stet`.

## The labels
The eigenvalues are the variances of a patch's points along its principal axes (divided by n, not
n - 1). One is *large* if it's at least a tenth of the largest.

| Label | When |
|-|-|
| `ridge` | One eigenvalue is large |
| `wall` | Two are large. Any flat surface counts, so floors and ceilings are walls too |
| `rubble` | All three are large |
| `undecidable(too_few_points)` | The patch has fewer than 4 points |
| `undecidable(not_finite)` | A coordinate is NaN or infinite |
| `undecidable(no_spread)` | All its points are exactly the same |
| `undecidable(out_of_range)` | Its total variance is over 1e290 or under 1e-290, near the ends of an F64's range |

An undecidable patch gets the first reason that applies, and zeros for its eigenvalues.

## Speed
A made-up survey of half a million patches and 17 million points takes about 9 ms on four cores of
a 2.1 GHz Xeon with AVX-512, where only reading its points from memory takes 6 to 7 ms. It takes
10 ms with AVX2 alone, and 32 ms on one core. A single patch takes about half a microsecond. The
call uses every core, unless `STET_CORES` says otherwise, and needs almost no memory beyond its
answers, which are 32 bytes each. To time it:

    stet build examples/benchmark.stet -o tmp/benchmark && tmp/benchmark

Add `tiny`, `small`, `sparse`, `dense` or `giant` to time another kind of survey.

The sums and rotations use fused multiply-adds. JavaScript, Wasm and x86 processors without AVX2
work those out in software, so expect them to be many times slower.

## How sure it is
**Proved,** for every input:
- The call ends, and doesn't panic. It fails exactly when the sizes don't add up, and says which way
  they're off. Otherwise it gives one answer for each patch, in your order.
- A patch's answer depends on its own points alone. It's the same, to the last bit, alone and in any
  survey.
- A patch is reported as `too_few_points`, `not_finite` or `no_spread` exactly when that's the first
  reason in the table that applies to its points.
- Any other patch is `out_of_range` exactly when its total variance, as the package works it out,
  isn't between 1e-290 and 1e290.
- An answer is either undecidable, with zeros, or has the label that the table gives for the
  eigenvalues beside it. Those are in order. None is negative or NaN, but only because the last step
  turns any such number into zero.

The proofs tie each answer to a model of one patch (core/covariance_model.stet and
core/jacobi_model.stet). The model repeats the code's arithmetic, and shares its formulas for a
rotation and for when to stop. So it shows where an answer comes from, and not that the numbers are
accurate. A change to the arithmetic has to be made in the model too. The proofs take Stet's
standard library on trust, and that parallel work gives a plain loop's result.

**Only tested:**
- That the eigenvalues and the total variance are the right ones, and that the eigenvalues are
  finite. They agree with a plain version (tests/plain.stet) to within 1e-13 of the largest, so read
  one that's smaller than that as zero. That's tested on patches of up to 200,000 points, whether
  they're scattered or the same few repeat.
- That a patch with a label has an eigenvalue above zero.
- That moving or turning a patch leaves its label alone, away from a boundary. Moving a patch rounds
  its coordinates, so the boundary is as wide as that rounding is beside the patch's size.

test/half_million.sh also checks the optimized builds, with and without AVX-512. Each patch is
compared with the plain version, and with its own answer when alone. It has two surveys of half a
million patches, one of 200,000 awkward ones (with NaNs, infinities, far strays, repeated points,
and spreads in and out of range), and three with huge patches, alone or among small ones.
