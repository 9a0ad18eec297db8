// Every region's trace through a recording, with its rest and its rises.
import ./regions { Region }
import ./rises { Rest, Rise, Sample }
import ./traces { Point }

// `points` has one for each frame. `rest` is none if the region was never measured at rest.
pub data Trace { region: Region, points: List<Point>, rest: Rest?, rises: List<Rise> }

pub fn Trace.new(region: Region, take points: List<Point>, rule: rises.Rule) -> Trace {
  // Each point accounts for every pixel of its region, as used or as left out.
  require points.all(point => point.pixel_count() == region.area)

  samples = samples_of(points)
  rest = rises.rest_of(samples, rule)
  found = if rest is some(level) { rises.find(samples, level, rule) } else { List<Rise>() }
  Trace { region, points, rest, rises: found }
}

// Leaves out the points that used no pixels.
pub fn samples_of(points: [Point]) -> List<Sample> {
  var samples = List<Sample>()
  for frame, point in points {
    if point.estimate() is some(found) {
      samples.push(Sample { frame, ratio: found.ratio, uncertainty: found.uncertainty })
    }
  }

  samples
}
