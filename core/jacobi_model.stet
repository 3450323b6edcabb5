// Describes what happens in one lane, with no other lanes in sight. It's only for proofs.

part of jacobi

pub data LaneMatrix { xx: F64, yy: F64, zz: F64, xy: F64, xz: F64, yz: F64 }

pub spec fn Matrices.at(self, lane: Int) -> LaneMatrix {
  require 0 <= lane < lanes

  LaneMatrix {
    xx: @xx[lane],
    yy: @yy[lane],
    zz: @zz[lane],
    xy: @xy[lane],
    xz: @xz[lane],
    yz: @yz[lane],
  }
}

pub spec fn LaneMatrix.trace(self) -> F64 { @xx + @yy + @zz }
