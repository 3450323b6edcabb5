import random
import /tests/plain

// Returns each matrix's eigenvalues, from largest to smallest.
fn solve(
  squares: [plain.Square],
  rotations: Int = max_rotations,
  early: Int = 0,
) -> List<[F64; 3]> {
  var batch = Matrices {}
  for lane, a in squares {
    (batch.xx[lane], batch.yy[lane], batch.zz[lane]) = (a[0][0], a[1][1], a[2][2])
    (batch.xy[lane], batch.xz[lane], batch.yz[lane]) = (a[0][1], a[0][2], a[1][2])
  }

  var solver = Solver(batch)
  for _ in 0..early { solver.advance() }
  rows = solver.eigenvalues(rotations)
  List.filled_by(squares.size, lane => {
    var values = [rows[0][lane], rows[1][lane], rows[2][lane]]
    values.sort_by(value => -value)
    values
  })
}

// Returns three eigenvalues, which are often equal, nearly equal, far apart or zero.
fn awkward_eigenvalues(edit rng: random.Rng) -> [F64; 3] {
  var values = [10.0.powi(rng.between(-250, 250)); 3]
  for i in 1..3 {
    small = 10.0.powi(-rng.below(18))
    values[i] = values[i - 1] * [0.0, 1.0, small, 1.0 - small, rng.float()][rng.below(5)]
  }

  values
}

// Returns a matrix with these eigenvalues, whose axes are turned a lot, a little or not at all.
fn hide(values: [F64; 3], edit rng: random.Rng) -> plain.Square {
  var square = [[values[0], 0.0, 0.0], [0.0, values[1], 0.0], [0.0, 0.0, values[2]]]
  for (p, q) in [(0, 1), (1, 2), (0, 2)] {
    angles = [0.0, 45.0.to_radians(), 10.0.powi(-rng.below(18)), 7.0 * rng.float(), rng.normal()]
    square = plain.turned(square, p, q, angles[rng.below(5)])
  }

  square
}

fn awkward_matrices(seed: u64) -> List<plain.Square> {
  var rng = random.new(seed)
  List.filled_by(lanes, _ => hide(awkward_eigenvalues(edit rng), edit rng))
}

test "matrices from the textbook" {
  found =
    solve([plain.identity, [[2.0, -1.0, 0.0], [-1.0, 2.0, -1.0], [0.0, -1.0, 2.0]], [[1.0; 3]; 3]])

  expect plain.agree(found[0], [1.0, 1.0, 1.0])
  expect plain.agree(found[1], [2.0 + 2.0.sqrt(), 2.0, 2.0 - 2.0.sqrt()])
  expect plain.agree(found[2], [3.0, 0.0, 0.0])
}

test "it finds the eigenvalues that a matrix was built from" (seed: u64) {
  var rng = random.new(seed)
  wanted = List.filled_by(lanes, _ => awkward_eigenvalues(edit rng))
  for lane, found in solve(wanted.map(values => hide(values, edit rng))) {
    expect plain.agree(found, wanted[lane])
  }
}

test "it agrees with the plain version" (seed: u64) {
  squares = awkward_matrices(seed)
  for lane, found in solve(squares) { expect plain.agree(found, plain.eigenvalues(squares[lane])) }
}

test "a lane's answer is the same to the last bit with or without the others" (seed: u64) {
  squares = awkward_matrices(seed)
  for lane, found in solve(squares) { expect found == solve([squares[lane]])[0] }
}

test "half of the rotations that are allowed are enough" (seed: u64) {
  squares = awkward_matrices(seed)
  expect solve(squares, rotations: max_rotations / 2) == solve(squares, rotations: 300)
}

test "making rotations early doesn't change one bit of an answer" (early: u8, seed: u64) {
  squares = awkward_matrices(seed)
  expect solve(squares, early: early % 16) == solve(squares)
}

// The usual rotations are nearly always enough, so no test of whole matrices would notice a slip in
// this rule. `moved` is how far such an entry moves the eigenvalues of a two-by-two matrix.
test "an entry matters if it moves an eigenvalue by more than rounding, and not if by far less" {
  for gap in [0.0] + List.filled_by(25, i => 0.1.powi(i)) {
    for entry in List.filled_by(25, i => 0.1.powi(i)) {
      square = entry * entry
      moved = square / (gap / 2.0 + (gap * gap / 4.0 + square).sqrt())
      if moved > 2e-16 { expect matters(square, gap) and matters(square, -gap) }
      if moved < 2e-17 {
        expect not matters(square, gap) and not matters(square, -gap)
      }
    }
  }
}

// A search for the slowest matrix to settle found this one. It needs ten rotations.
test "a matrix that hasn't settled after the usual rotations is given more, and its neighbor isn't" {
  slow = [
    [0.44198040031768032, -0.05999768949584379, -0.53401733841683252],
    [-0.05999768949584379, 0.77286985712162592, 0.37438903610403196],
    [-0.53401733841683252, 0.37438903610403196, 0.78341281055403833],
  ]

  squares = [slow, awkward_matrices(1)[0]]
  (found, cut_short) = (solve(squares), solve(squares, rotations: usual_rotations))
  expect found[0] != cut_short[0] and found[1] == cut_short[1]
  expect found == solve(squares, rotations: 300)
  expect plain.agree(found[0], plain.eigenvalues(slow))
}
