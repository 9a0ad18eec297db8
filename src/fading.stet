// The correction for fading, which is given or fitted, and which all regions share.
import math
import parallel
import ./experiment { Settings }
import ./fading_curve { Curve }
import ./problem { Problem }
import ./quick_fading
import ./resting
import ./series { Sample, Series }
import ./statistics
import ./survey { Bins }
import ./trend { Reading }

// With fewer samples, one rise could pass for a trend.
const min_samples = 10

// No camera could follow a larger drift, and correcting for one could overflow the kernel.
const max_drift = 1e6

// Fitting to the resting frames stops once the curve moves by less than this.
const settled_change = 1e-3
const max_refits = 4

pub type Source = given | fitted | unknown

pub type Fading { pub readonly source: Source, curve: Curve }

// `traces` has each region's uncorrected samples from all of the fitted stretch.
pub fn Fading.new(
  settings: Settings,
  frame_count: Size,
  take traces: List<List<Sample>>,
) -> Fading {
  fading = if settings.fading is some(rates) {
    drift = (rates.reference_per_second - rates.signal_per_second) * settings.frame_seconds
    Fading { source: :given, curve: Curve { drift } }
  } else if fit(traces, settings.fitted_stretch(frame_count), frame_count) is some(curve) {
    Fading { source: :fitted, curve }
  } else {
    Fading { source: :unknown, curve: Curve {} }
  }

  if is_too_steep(fading.curve, frame_count) {
    fail Problem {
      file: experiment.file_name,
      reason: "the {fading.source.name} fading changes the ratio over a millionfold, so set its true rates",
    }
  }

  fading
}

// What to multiply a frame's ratios by, to compare them with frame 0's.
pub fn Fading.correction(self, frame: Int) -> F32 { F32((-@curve.change_by(frame)).exp()) }

fn is_too_steep(curve: Curve, frame_count: Size) -> Bool {
  curve.change_by(frame_count - 1).abs() > max_drift.ln()
}

fn fit(take traces: List<List<Sample>>, stretch: Size, frame_count: Size) -> Curve? {
  for edit trace in traces { trace.retain(sample => sample.ratio > 0.0) }
  traces.retain(trace => trace.size >= min_samples)
  bins = Bins.new(stretch)
  condensed = parallel.map(traces, trace => bins.condense(Series.of(trace)))
  evenly_spaced =
    parallel.map(condensed, trace => trace.filter(sample => bins.is_evenly_spaced(sample.frame)))
  drift = try fit_drift(evenly_spaced, frame_count)
  readings = trend_of(condensed, bins) else panic("a drift was fitted")

  // Without repeated responses, a fit to the resting frames could mistake a long rise for them.
  if fit_to_rest(traces, readings, bins) is some(curve)
      and resting.shows_repeated_responses(traces, stretch, curve) {
    return curve
  }

  quick_fading.fit(readings, stretch, :occasional) else Curve { drift }
}

// It takes the fading to tell which frames are at rest, and those frames to fit the fading. So each
// is found from the other in turn, starting from the trend of all frames.
fn fit_to_rest(traces: [List<Sample>], first_trend: [Reading], bins: Bins) -> Curve? {
  var curve = try fit_between_responses(first_trend, bins)
  for _ in 0..max_refits {
    guess = curve
    var readings = try trend_of(resting.without_activity(traces, bins, guess), bins)
    for edit reading in readings { reading.level += guess.change_by(reading.frame) }
    curve = try fit_between_responses(readings, bins)
    moves = readings.map(reading => curve.change_by(reading.frame) - guess.change_by(reading.frame))
    if moves.all(move => move.abs() < settled_change) { break }
  }

  curve
}

fn fit_between_responses(readings: [Reading], bins: Bins) -> Curve? {
  drift = try median_slope(readings.filter(reading => bins.is_evenly_spaced(reading.frame)))
  curve = quick_fading.fit(readings, bins.stretch, :repeated) else Curve { drift }
  if is_too_steep(curve, bins.stretch) { none } else { curve }
}

fn trend_of(take condensed: List<List<Sample>>, bins: Bins) -> List<Reading>? {
  condensed.retain(trace => trace.size >= min_samples)
  if condensed.is_empty() {
    none
  } else {
    trend.shared_by(
      parallel.map(condensed, trace => trend.Row.new(trace, bins.middles)),
      bins.middles,
    )
  }
}

// All regions share one drift, so that a slow change in a few of them isn't taken for fading.
fn fit_drift(traces: [List<Sample>], frame_count: Size) -> F64? {
  slopes = parallel.map(traces, trace => {
    if can_fit(trace, frame_count) { median_slope(trace.map(Reading.of)) } else { none }
  })

  statistics.median(slopes.filter_map(slope => slope))
}

// A line through a short stretch is far off at the other end of a recording, which would look like
// a rise. So its standard error, at both ends, has to be no more than that of one sample.
fn can_fit(samples: [Sample], frame_count: Size) -> Bool {
  if samples.size < min_samples { return false }
  center = math.sum_of(samples, sample => F64(sample.frame)) / F64(samples.size)
  spread = math.sum_of(samples, sample => (F64(sample.frame) - center).powi(2))
  max(center, F64(frame_count - 1) - center) <= spread.sqrt()
}

// The Theil-Sen slope, which brief activity barely moves.
fn median_slope(readings: [Reading]) -> F64? {
  var slopes = List<F64>()
  for at, later in readings {
    for earlier in readings[..at] {
      slopes.push((later.level - earlier.level) / F64(later.frame - earlier.frame))
    }
  }

  statistics.median(slopes)
}
