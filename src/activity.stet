// A region's trace through a recording, with its rest and its rises.
import ./regions { Region }
import ./rises { Rest, Rise }
import ./traces { Points }

// `rest` is none if the region was never measured at rest.
pub data Trace { region: Region, keeps_faded: Bool, points: Points, rest: Rest?, rises: List<Rise> }

pub fn Trace.new(
  region: Region,
  keeps_faded: Bool,
  take points: Points,
  rule: rises.Rule,
) -> Trace {
  rest = rises.rest_of(points.series, rule)
  found = if rest is some(known) { rises.find(points.series, known, rule) } else { List<Rise>() }
  Trace { region, keeps_faded, points, rest, rises: found }
}
