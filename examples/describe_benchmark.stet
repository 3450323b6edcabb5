// Describes a made-up survey of half a million patches many times over, and times the calls.

import cavesurface { PlaneName, Point }
import ./made_up

const calls = 20

fn main() {
  survey = made_up.whole_survey(500_000, seed: 1)

  // Each station is a few meters from its patch.
  var stations = List<Point>(), start: Size = 0
  for size in survey.sizes {
    near = survey.points[min(start, survey.points.size - 1)]
    stations.push(Point { x: near.x + 2.0, y: near.y + 1.0, z: near.z + 1.5 })
    start += size
  }

  var names = [0; 4], describing = 0s
  for _ in 0..calls {
    before = Clock.monotonic()
    descriptions = cavesurface.describe_patches(survey.points, survey.sizes, stations)
    describing += Clock.monotonic() - before
    for description in descriptions {
      if description.plane is some(plane) { names[Int(plane.name)] += 1 }
    }
  }

  Console.print("{PlaneName.all}: {names.map(n => n / calls)}")
  Log.line("one call took {describing / calls}")
}
