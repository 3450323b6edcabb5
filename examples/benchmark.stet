// Labels a made-up survey many times over, and reads every answer each time. With no argument it
// times a whole survey of half a million patches. Name another load to time that.

import cavesurface
import ./made_up { Survey }

table Load | calls: Int {
  whole    | 200
  tiny     | 2_000_000
  small    | 100_000
  sparse   | 200
  dense    | 200
  giant    | 50
}

fn Load.survey(self) -> Survey {
  match self {
    :whole => made_up.whole_survey(500_000, seed: 1)
    :tiny => made_up.survey(1, seed: 1)
    :small => made_up.whole_survey(100, seed: 1)
    :sparse => made_up.survey(500_000, seed: 1, fewest: 4, most: 8)
    :dense => made_up.survey(400, seed: 1, fewest: 10_000, most: 20_000)
    :giant => made_up.survey(1, seed: 1, fewest: 4_000_000, most: 4_000_000)
  }
}

// How many answers had each label, and the sum of all their eigenvalues.
type Tally { labels: [Int; 4] = [0; 4], variance: F64 = 0.0 }

fn Tally.add(edit self, surfaces: [cavesurface.Surface]) {
  for surface in surfaces {
    kind = match surface.label {
      :wall => 0
      :ridge => 1
      :rubble => 2
      :undecidable(_) => 3
    }

    values = surface.eigenvalues
    @labels[kind] += 1
    @variance += values.largest + values.middle + values.smallest
  }
}

fn main() -> u8 {
  name = Env.args().first()?.utf8_lossy() else "whole"
  load = Load.from_name(name) else {
    Log.line("the loads are {Load.all}")
    return 2
  }

  survey = load.survey()
  var tally = Tally {}, labeling = 0s
  start = Clock.monotonic()
  for _ in 0..load.calls {
    before = Clock.monotonic()
    surfaces = cavesurface.label_patches(survey.points, survey.sizes)
    labeling += Clock.monotonic() - before
    tally.add(surfaces)
  }

  elapsed = Clock.monotonic() - start
  Console.print(
    "{survey.sizes.size.with_commas()} patches, {survey.points.size.with_commas()} points"
  )
  Console.print("walls, ridges, rubble and undecidable: {tally.labels.map(n => n / load.calls)}")
  Console.print("total variance: {(tally.variance / F64(load.calls)).to_fixed(4)}")
  Log.line(
    "{load.calls} calls took {elapsed}, and one took {labeling / load.calls} without reading"
  )
  0
}
