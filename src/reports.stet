// The tables of results, and their summary. Every cell is a number or empty, so none needs quoting.
import ./activity { Trace }
import ./experiment { Settings }
import ./fading { Fading }
import ./rises { Rest }

pub const traces_header = "region,frame,seconds,ratio,uncertainty,change,pixels_used,pixels_saturated,pixels_too_dim,pixels_uncalibrated\n"
pub const rises_header = "region,first_frame,last_frame,start_seconds,peak_seconds,end_seconds,rest_ratio,peak_ratio,peak_change,unmeasured_frames\n"

// Pixels are measured in single precision, which is good for seven significant digits.
fn measurement(value: F64?) -> Text {
  number = value else return ""
  places = (6.0 - number.abs().log10().floor()).to_int_clamped(0, 15)
  "{number.round_to(places)}"
}

fn seconds(settings: Settings, frame: Int) -> F64 { settings.seconds_at(frame).round_to(6) }

// How far a ratio is above rest, as a fraction of rest. That has no meaning unless rest is
// positive.
fn change(ratio: F64?, rest: Rest?) -> F64? {
  level = (try rest).ratio
  if level > 0.0 { ((try ratio) - level) / level } else { none }
}

pub fn trace_rows(trace: Trace, settings: Settings) -> Text {
  var rows = "", measured: Size = 0
  for frame in 0..trace.points.frame_count {
    point = trace.points.counts_at(frame)
    estimate = if point.used > 0 { some(trace.points.series.at(measured)) } else { none }
    measured += Int(point.used > 0)
    rows.add("{trace.region.label},{frame},{seconds(settings, frame)},")
    rows.add("{measurement(estimate?.ratio)},{measurement(estimate?.uncertainty)},")
    rows.add("{measurement(change(estimate?.ratio, trace.rest))},")
    rows.add("{point.used},{point.saturated},{point.too_dim},{point.uncalibrated}\n")
  }

  rows
}

fn rise_rows(trace: Trace, settings: Settings) -> Text {
  var rows = ""
  for rise in trace.rises {
    (first, peak, last) = (rise.first.frame, rise.peak.frame, rise.last.frame)
    rows.add("{trace.region.label},{first},{last},")
    rows.add("{seconds(settings, first)},{seconds(settings, peak)},{seconds(settings, last)},")
    rows.add("{measurement(trace.rest?.ratio)},{measurement(rise.peak.ratio)},")
    rows.add("{measurement(change(rise.peak.ratio, trace.rest))},")
    rows.add("{last - first + 1 - rise.measured_frames}\n")
  }

  rows
}

// What someone should know before they trust a trace, or the lack of a rise in it.
fn warning(trace: Trace) -> Text? {
  name = "region {trace.region.label}"
  empty = trace.points.frame_count - trace.points.series.size()
  if trace.rest is none {
    "{name} has no usable pixels at rest, so it wasn't searched for rises"
  } else if empty > 0 {
    "{name} has no usable pixels in {empty} of {trace.points.frame_count} frames"
  } else {
    none
  }
}

// What's kept of some traces, once their rows have been written.
pub data Findings {
  regions: Int = 0,
  rises: Int = 0,
  rise_rows: Text = "",
  warnings: List<Text> = [],
}

pub fn Findings.add(edit self, trace: Trace, settings: Settings) {
  @regions += 1
  @rises += trace.rises.size
  @rise_rows += rise_rows(trace, settings)
  if warning(trace) is some(text) { @warnings.push(text) }
}

pub fn Findings.append(edit self, take later: Findings) {
  @regions += later.regions
  @rises += later.rises
  @rise_rows += later.rise_rows
  @warnings += later.warnings
}

pub data Summary { lines: List<Text> = [], warnings: List<Text> = [] }

pub fn summarize(found: Findings, frame_count: Size, fading: Fading) -> Summary {
  counts = [
    frame_count.with_noun("frame", "frames"),
    found.regions.with_noun("region", "regions"),
    found.rises.with_noun("rise", "rises"),
  ]
  var summary = Summary { lines: [counts.join(", ")], warnings: found.warnings }
  if fading.source is :unknown {
    summary.warnings.push(
      "fading wasn't allowed for: there's too little rest to fit it, so set its rates"
    )
  } else {
    factor = fading.correction(frame_count - 1).to_fixed(3)
    summary.lines.push(
      "fading was {fading.source.name}: the last frame's ratios are scaled by {factor}"
    )
  }

  summary
}

pub fn Summary.file_text(self) -> Text {
  (@lines + @warnings.map(text => "warning: {text}")).join("\n") + "\n"
}
