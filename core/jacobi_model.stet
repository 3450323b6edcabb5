// Describes what happens in one lane, with no other lanes in sight. It's only for proofs.
// It makes the code's operations in the code's order, so that the two agree to the last bit. It
// uses the code's `Rotation` and `matters`, so it can't show that those are right.

part of jacobi

pub data LaneMatrix { xx: F64, yy: F64, zz: F64, xy: F64, xz: F64, yz: F64 }

// The eigenvalues are in no particular order, and mean nothing unless the matrix is in range.
pub data Outcome { is_in_range: Bool, eigenvalues: (F64, F64, F64) }

pub spec fn LaneMatrix.outcome(self) -> Outcome {
  Outcome {
    is_in_range: 1e-290 <= @trace() <= 1e290,
    eigenvalues: @scaled().first_rotated().finished(1).variances(@unit()),
  }
}

pub spec fn LaneMatrix.trace(self) -> F64 { @xx + @yy + @zz }

spec fn LaneMatrix.unit(self) -> F64 { F64.from_bits(@trace().bits() & exponent_bits) }

spec fn LaneMatrix.scaled(self) -> LaneMatrix {
  scale = 0.5 * F64.from_bits(exponent_bits - (@trace().bits() & exponent_bits))
  (xx, yy, zz) = (@xx * scale, @yy * scale, @zz * scale)
  LaneMatrix { xx, yy, zz, xy: @xy * scale, xz: @xz * scale, yz: @yz * scale }
}

data LaneChain { hub: F64, near: F64, far: F64, near_square: F64, far_square: F64 }

spec fn LaneMatrix.first_rotated(self) -> LaneChain {
  turn = Rotation(@xx, @yy, @xy * @xy)
  (xx, yy) = (@xx + turn.shift, @yy - turn.shift)
  xz = turn.adjacent.mul_add(@xz, @xy * @yz)
  yz = turn.adjacent.mul_add(@yz, -@xy * @xz)
  (xz_square, yz_square) = (xz * xz * turn.scale, yz * yz * turn.scale)
  if xz_square > yz_square {
    LaneChain { hub: @zz, near: xx, far: yy, near_square: xz_square, far_square: yz_square }
  } else {
    LaneChain { hub: @zz, near: yy, far: xx, near_square: yz_square, far_square: xz_square }
  }
}

spec fn LaneChain.rotated(self) -> LaneChain {
  turn = Rotation(@hub, @near, @near_square)
  share = @far_square * turn.sine_squared
  LaneChain {
    hub: @far,
    near: @hub + turn.shift,
    far: @near - turn.shift,
    near_square: @far_square - share,
    far_square: if share > negligible * negligible { share } else { 0.0 },
  }
}

spec fn LaneChain.is_unsettled(self) -> Bool {
  matters(@near_square, @hub - @near) or matters(@far_square, @hub - @far)
}

// Makes the rotations that are left once `done` have been made.
spec fn LaneChain.finished(self, done: Int) -> LaneChain {
  decreases max_rotations - done

  if done < usual_rotations or (done < max_rotations and @is_unsettled()) {
    @rotated().finished(done + 1)
  } else {
    self
  }
}

spec fn LaneChain.variances(self, unit: F64) -> (F64, F64, F64) {
  (variance_of(@hub, unit), variance_of(@near, unit), variance_of(@far, unit))
}

spec fn variance_of(entry: F64, unit: F64) -> F64 {
  if entry * unit > 0.0 { entry * unit } else { 0.0 }
}

// The rest says what one lane of the code's own types holds.

pub spec fn Matrices.at(self, lane: Int) -> LaneMatrix {
  require 0 <= lane < lanes

  LaneMatrix {
    xx: @xx[lane],
    yy: @yy[lane],
    zz: @zz[lane],
    xy: @xy[lane],
    xz: @xz[lane],
    yz: @yz[lane],
  }
}

spec fn Chain.at(self, k: Int) -> LaneChain {
  require 0 <= k < lanes

  (near_square, far_square) = (@near_square[k], @far_square[k])
  LaneChain { hub: @hub[k], near: @near[k], far: @far[k], near_square, far_square }
}

// What this lane will come to.
pub spec fn Solver.outcome(self, lane: Int) -> Outcome {
  require 0 <= lane < lanes

  Outcome {
    is_in_range: @is_in_range(lane),
    eigenvalues: @chain.at(lane).finished(@rotations).variances(@units[lane]),
  }
}

// Whether this chain, which has had `done` rotations, is on its way to where the solver's will end.
spec fn Chain.ends_like(self, done: Int, solver: Solver) -> Bool {
  every k in 0..lanes {
    identical(@at(k).finished(done), solver.chain.at(k).finished(solver.rotations))
  }
}
