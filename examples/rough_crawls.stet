// Counts how often the floor and the roof of a made-up crawl get each other's names. README.md's
// figures for rough rock come from here.

import cavesurface { PlaneName, Point }
import random { Rng }

// A crawl that's 0.4 m high, with its station half way up. Lengths are in meters.
data Crawl {
  // How far it rises for each meter to the east.
  grade: F64,
  // The standard deviation of the points' heights around the true surface.
  noise: F64,
  // Patches are centered anywhere up to this far along the crawl, either way.
  reach: F64,
  // A patch is a square grid with this many points along each side.
  side: Size,
}

type Outcome = right | wrong_by_normal | wrong_by_height | unnamed

const patch_count = 200_000
const spacing = 0.12

fn main() {
  var rng = random.new(1)
  for (reach, side) in [(10.0, 6), (2.0, 6), (10.0, 11)] {
    Console.print("Patches of {side * side} points, up to {reach} m away")
    for grade in [0.0, 0.03, 0.1] {
      for noise in [0.01, 0.02, 0.03, 0.05] {
        crawl = Crawl { grade, noise, reach, side }
        var counts = [0; 4]
        for i in 0..patch_count {
          counts[Int(crawl.name_one(is_floor: i % 2 == 0, edit rng))] += 1
        }

        shares = Outcome.all.map(outcome => "{outcome} {percent(counts[Int(outcome)])}")
        Console.print("  grade {grade}, noise {noise}: {shares.join(", ")}")
      }
    }
  }
}

fn percent(count: Int) -> Text { "{(100.0 * F64(count) / F64(patch_count)).to_fixed(3)}%" }

// Describes one patch of the floor or the roof. A side, or a patch with no plane, is unnamed too.
fn Crawl.name_one(self, is_floor: Bool, edit rng: Rng) -> Outcome {
  (distance, middle) = (@reach * (2.0 * rng.float() - 1.0), F64(@side - 1) / 2.0)
  (height, name) = if is_floor { (-0.2, PlaneName.floor) } else { (0.2, PlaneName.ceiling) }
  patch = List.filled_by(@side * @side, i => {
    (x, y) = (distance + spacing * (F64(i % @side) - middle), spacing * (F64(i / @side) - middle))
    Point { x, y, z: @grade * x + height + @noise * rng.normal() }
  })

  station = Point { x: 0.0, y: 0.0, z: 0.0 }
  plane = cavesurface.describe_patches(patch, [patch.size], [station])[0].plane else return :unnamed
  match plane.name {
    :side | :floor_or_ceiling => :unnamed
    _ if plane.name == name => :right
    _ if plane.normal is none => :wrong_by_height
    else => :wrong_by_normal
  }
}
