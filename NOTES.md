# Notes

## Open questions about the spec
- How few points are "too few"? We say three or fewer, since three points always lie in a plane and
  would pass for a wall or a ridge whatever they came from. Should it be more? Points drawn from a
  solid cube are labeled rubble 17% of the time if there are 4, 82% with 8, and 98% with 12. The
  rest are mostly called walls. A higher limit would leave small, true walls undecidable too.
- Do copies of a point count toward that limit? We count them, so three points and a copy of one
  are a wall, and 24 shots at just two places are a ridge. The alternative is to count only
  distinct points, and call both of those too few.
- Which eigenvalues does an undecidable patch get? We give three zeros.
- The spec doesn't mention a NaN or an infinite coordinate, or a spread whose square doesn't fit in
  an F64. We report that patch as undecidable, with its own reason, and label the rest.

## Rules that must always hold
1. Every patch that I hand in gets one answer, in my order. If my patch sizes don't add up to my
   points, I'm told so, and get no answers.
2. Two large eigenvalues make a wall, one a ridge, and three rubble.
3. The eigenvalues agree, within rounding, with a plain version that takes one matrix at a time.
4. Moving or turning a patch leaves its label alone, unless it sits right on a boundary between
   two labels.
5. A patch with too few points, or no spread at all, is undecidable.
6. A patch's answer depends on its own points alone, so a bad patch never disturbs its neighbors.
