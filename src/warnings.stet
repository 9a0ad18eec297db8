// What someone should know before they trust a region's trace, its rises or the lack of one.
import ./activity { Trace }
import ./rises { Rise, Rule }
import ./statistics
import ./traces { Span }

// A pixel is taken to hold up to this many times its share of a region's signal.
const max_unevenness = 2.0

pub type Warning =
  | no_rest
  | missing_ratios
  | kept_faded_pixels
  | varying_saturation
  | doubtful_rise(first_frame: Size, last_frame: Size)

// A region's warnings, in the order that they're printed.
pub fn of_trace(trace: Trace, rule: Rule) -> List<Warning> {
  var found = List<Warning>()
  if trace.rest is none {
    found.push(:no_rest)
  } else if frames_without_ratio(trace) > 0 {
    found.push(:missing_ratios)
  }

  if trace.keeps_faded and trace.points.series.size() > 0 { found.push(:kept_faded_pixels) }
  if saturation_varies(trace.points.spans) { found.push(:varying_saturation) }
  for rise in due_to_pixels(trace, rule) {
    found.push(:doubtful_rise(rise.first.frame, rise.last.frame))
  }

  found
}

// `trace` is the one that it was given for.
pub fn Warning.text(self, trace: Trace) -> Text {
  name = "region {trace.region.label}"
  match self {
    :no_rest => "{name} has no usable pixels at rest, so it wasn't searched for rises"
    :missing_ratios => {
      "{name} has no usable pixels in {of_kept(frames_without_ratio(trace), trace)}"
    }
    :kept_faded_pixels => "{name} has no pixel that stays bright enough, so its ratio may drift"
    :varying_saturation => {
      frames = of_kept(frames_with_saturation(trace), trace)
      "{name} has saturated pixels in {frames}, so its rises and responses may be wrong"
    }
    :doubtful_rise(first, last) => {
      "{name}'s rise in frames {first} to {last} may only be a change in which pixels are usable"
    }
  }
}

fn of_kept(count: Int, trace: Trace) -> Text { "{count} of {trace.points.kept_count()} frames" }

fn frames_without_ratio(trace: Trace) -> Int {
  trace.points.kept_count() - trace.points.series.size()
}

fn frames_with_saturation(trace: Trace) -> Int {
  trace.points.spans.sum(span => if span.counts.saturated > 0 { span.end - span.start } else { 0 })
}

// A saturated pixel's true count is unknown, so there's no telling how far this moves the ratio.
fn saturation_varies(spans: [Span]) -> Bool {
  first = spans.first_where(span => span.counts.used > 0) else return false
  spans.any(span => span.counts.used > 0 and span.counts.saturated != first.counts.saturated)
}

// Returns the rises that are no larger than a change of pixels could explain. Those that are left
// as others fade out may have another ratio, and noise also picks the ones that it has brightened.
fn due_to_pixels(trace: Trace, rule: Rule) -> List<Rise> {
  rest = trace.rest else return []
  spans = trace.points.spans[..]
  if trace.rises.is_empty() or spans.size == 1 { return [] }
  used = spans.flat_map(span => List.filled(span.end - span.start, F64(span.counts.used)))
  resting = used.first_items(rule.rest_frames else used.size).filter(count => count > 0.0)
  at_rest = statistics.median(resting) else panic("it was measured at rest")
  trace.rises.filter(rise => {
    at_peak = used[rise.peak.frame]
    changed = (at_peak - at_rest).abs() / min(at_peak, at_rest)
    rise.peak.ratio - rest.ratio < max_unevenness * changed * rest.ratio.abs()
  })
}
