// A region's trace through a recording, with its rest and its rises.
import ./regions { Region }
import ./rises { Rest, Rise }
import ./statistics
import ./traces { Points }

// A pixel is taken to hold up to this many times its share of a region's signal.
const max_unevenness = 2.0

// `rest` is none if the region was never measured at rest. The `doubtful` rises are among `rises`.
pub data Trace {
  region: Region,
  keeps_faded: Bool,
  points: Points,
  rest: Rest?,
  rises: List<Rise>,
  doubtful: List<Rise>,
}

pub fn Trace.new(
  region: Region,
  keeps_faded: Bool,
  take points: Points,
  rule: rises.Rule,
) -> Trace {
  rest = rises.rest_of(points.series, rule)
    else return Trace { region, keeps_faded, points, rest: none, rises: [], doubtful: [] }

  found = rises.find(points.series, rest, rule)
  doubtful = due_to_pixels(found, points, rest, rule)
  Trace { region, keeps_faded, points, rest, rises: found, doubtful }
}

// Returns the rises that are no larger than a change of pixels could explain. Those that are left
// as others fade out may have another ratio, and noise also picks the ones that it has brightened.
fn due_to_pixels(found: [Rise], points: Points, rest: Rest, rule: rises.Rule) -> List<Rise> {
  if found.is_empty() or points.spans.size == 1 { return [] }
  used = points.spans.flat_map(span => List.filled(span.end - span.start, F64(span.counts.used)))
  resting = used.first_items(rule.rest_frames else used.size).filter(count => count > 0.0)
  at_rest = statistics.median(resting) else panic("it was measured at rest")
  found.filter(rise => {
    at_peak = used[rise.peak.frame]
    changed = (at_peak - at_rest).abs() / min(at_peak, at_rest)
    rise.peak.ratio - rest.ratio < max_unevenness * changed * rest.ratio.abs()
  })
}
