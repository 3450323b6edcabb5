expect Surface.of(4.0, 0.01, 3.0).label == :wall
expect Surface.of(0.02, 0.01, 3.0).label == :ridge
expect Surface.of(2.0, 4.0, 3.0).label == :rubble

expect Surface.of(2.0, 4.0, 3.0).eigenvalues
  == Eigenvalues { largest: 4.0, middle: 3.0, smallest: 2.0 }

test "ties count each eigenvalue" {
  expect Surface.of(1.0, 1.0, 1.0).label == :rubble
  expect Surface.of(1.0, 0.0, 1.0).label == :wall
  expect Surface.of(0.0, 1.0, 0.0).label == :ridge
}

test "an eigenvalue of exactly a tenth of the largest is large" {
  just_under = 0.1.nextafter(0.0)
  expect Surface.of(1.0, 0.1, 0.1).label == :rubble
  expect Surface.of(1.0, 0.1, just_under).label == :wall
  expect Surface.of(1.0, just_under, just_under).label == :ridge
}
