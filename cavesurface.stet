// Labels each patch of a cave survey as wall, ridge or rubble, from the spread of its points, and
// says where it lies and which way it faces.

pub module

must not panic

import parallel
import ./core/answer_specs { answer_fits, answer_for, patch_at }
import ./core/axes
import ./core/descriptions
import ./core/jobs { Job }
import ./core/labels
import ./core/plan { Plan, patch_starts }
import ./core/planes
import ./core/points

pub type SizeMismatch = plan.SizeMismatch
pub type Point = points.Point
pub type Label = labels.Label
pub type Reason = labels.Reason
pub type Eigenvalues = labels.Eigenvalues
pub type Surface = labels.Surface
pub type Description = descriptions.Description
pub type Axis = axes.Axis
pub type Plane = planes.Plane
pub type PlaneName = planes.PlaneName
pub type Direction = planes.Direction

// There isn't exactly one station for each patch.
pub type StationMismatch = too_few_stations | too_many_stations

StationMismatch is Shown {
  fn text(self) -> LogLine {
    match self {
      :too_few_stations => "there are fewer stations than patches"
      :too_many_stations => "there are more stations than patches"
    }
  }
}

// A patch needs this many points. Three always lie in a plane, so even rubble would look flat.
export const min_points = labels.min_points

// Holds an answer's place until it's known. All its bytes are zero, so a list of these is made by
// clearing memory, which every core helps with.
const blank = Surface {
  label: :wall,
  eigenvalues: Eigenvalues { largest: 0.0, middle: 0.0, smallest: 0.0 },
}

// Returns a label and three eigenvalues for each patch, in order. `points` holds the patches one
// after another, and `sizes` says how many points each of them has.
export fn label_patches(points: [Point], sizes: [Size]) -> List<Surface> fails SizeMismatch {
  // Only sizes that don't add up are refused, and otherwise each patch gets one answer.
  claim fails == (sizes.sum() != points.size)
  claim (fails :points_missing) == (sizes.sum() > points.size)
  claim if succeeds { result.size == sizes.size }
  claim if succeeds {
    every i in 0..sizes.size { answer_fits(result[i], patch_at(points, sizes, i)) }
  }

  // Each answer comes from its own patch's points and nothing else, to the last bit.
  claim if succeeds {
    every i in 0..sizes.size { identical(result[i], answer_for(patch_at(points, sizes, i))) }
  }

  claim terminates

  work = Plan(sizes, points.size)
  var surfaces = List.filled(sizes.size, blank)
  parallel.parts(edit surfaces, work.job_starts, (number, edit part) => {
    first = work.job_starts[number]
    job = Job {
      points,
      sizes: sizes[first..first + part.size],
      run_size: work.run_size,
      run_starts: work.run_starts[first / work.run_size..],
    }

    job.label(edit part)
  })

  surfaces
}

// Returns what `label_patches` does for each patch, along with where it lies and which way it
// faces. `stations` has one point for each patch: where the instrument stood, in open air. Here x
// is east, y is north and z is up.
export fn describe_patches(points: [Point], sizes: [Size], stations: [Point]) -> List<Description>
    fails SizeMismatch | StationMismatch {
  // Sizes are refused first, then stations, and otherwise each patch gets one answer.
  spec do_sizes_fit = sizes.sum() == points.size

  claim fails == (not do_sizes_fit or stations.size != sizes.size)
  claim (fails :points_missing) == (sizes.sum() > points.size)
  claim (fails :points_left_over) == (sizes.sum() < points.size)
  claim (fails :too_few_stations) == (do_sizes_fit and stations.size < sizes.size)
  claim (fails :too_many_stations) == (do_sizes_fit and stations.size > sizes.size)
  claim if succeeds { result.size == sizes.size }
  claim if succeeds {
    every i in 0..sizes.size { result[i].fits(stations[i]) }
  }

  // Each answer comes from its own patch's points and station and nothing else, to the last bit.
  claim if succeeds {
    every i in 0..sizes.size {
      patch = patch_at(points, sizes, i)
      identical(result[i], Description.of(patch, answer_for(patch), stations[i]))
    }
  }

  claim terminates

  // Labeling keeps only eigenvalues, which is why it's fast, so each patch is then measured again.
  surfaces = label_patches(points, sizes)
  if stations.size < sizes.size { fail StationMismatch.too_few_stations }
  if stations.size > sizes.size { fail StationMismatch.too_many_stations }

  starts = patch_starts(sizes, points.size)
  parallel.filled_by(sizes.size, i => {
    Description.of(points[starts[i]..starts[i + 1]], surfaces[i], stations[i])
  })
}
