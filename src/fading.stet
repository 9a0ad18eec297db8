// The correction for fading, which is given or fitted, and which all regions share.
import math
import parallel
import ./experiment { Settings }
import ./fading_curve { Curve }
import ./problem { Problem }
import ./quick_fading
import ./rises { Sample }
import ./statistics
import ./trend

// With fewer samples, one rise could pass for a trend.
const min_samples = 10

// No camera could follow a larger drift, and correcting for one could overflow the kernel.
const max_drift = 1e6

pub type Source = given | fitted | unknown

pub type Fading { pub readonly source: Source, curve: Curve }

// `survey` has each region's uncorrected points from frames spread evenly over the fitted stretch.
// `opening` may have more for each region, from other frames near the start.
pub fn Fading.new(
  settings: Settings,
  frame_count: Size,
  survey: [List<Sample>],
  opening: [List<Sample>] = [],
) -> Fading {
  fading = if settings.fading is some(rates) {
    drift = (rates.reference_per_second - rates.signal_per_second) * settings.frame_seconds
    Fading { source: :given, curve: Curve { drift } }
  } else if fit_drift(survey, frame_count) is some(drift) {
    quick = fit_quick_part(survey, opening, settings.fitted_stretch(frame_count))
    Fading { source: :fitted, curve: quick else Curve { drift } }
  } else {
    Fading { source: :unknown, curve: Curve {} }
  }

  if fading.curve.change_by(frame_count - 1).abs() > max_drift.ln() {
    fail Problem {
      file: experiment.file_name,
      reason: "the {fading.source.name} fading changes the ratio over a millionfold, so set its true rates",
    }
  }

  fading
}

// What to multiply a frame's ratios by, to compare them with frame 0's.
pub fn Fading.correction(self, frame: Int) -> F32 { F32((-@curve.change_by(frame)).exp()) }

fn fit_quick_part(survey: [List<Sample>], opening: [List<Sample>], stretch: Size) -> Curve? {
  var traces = copy survey[..]
  for region, samples in opening { traces[region].extend(samples) }
  for edit trace in traces {
    trace.retain(sample => sample.ratio > 0.0)
    trace.sort_by(sample => sample.frame)
  }

  traces.retain(trace => trace.size >= min_samples)
  quick_fading.fit(trend.shared_by(traces), stretch)
}

// All regions share one drift, so that a slow change in a few of them isn't taken for fading.
fn fit_drift(survey: [List<Sample>], frame_count: Size) -> F64? {
  slopes = parallel.map(survey, trace => {
    samples = trace.filter(sample => sample.ratio > 0.0)
    if can_fit(samples, frame_count) { median_slope(samples) } else { none }
  })

  statistics.median(slopes.filter_map(slope => slope))
}

// A line through a short stretch is far off at the other end of a recording, which would look like
// a rise. So its standard error, at both ends, has to be no more than that of one sample.
fn can_fit(samples: [Sample], frame_count: Size) -> Bool {
  if samples.size < min_samples { return false }
  center = math.sum_of(samples, sample => F64(sample.frame)) / F64(samples.size)
  spread = math.sum_of(samples, sample => (F64(sample.frame) - center).powi(2))
  max(center, F64(frame_count - 1) - center) <= spread.sqrt()
}

// The Theil-Sen slope of the ratio's logarithm, which brief activity barely moves.
fn median_slope(samples: [Sample]) -> F64? {
  logs = samples.map(sample => sample.ratio.ln())
  var slopes = List<F64>()
  for later in 0..samples.size {
    for earlier in 0..later {
      slopes.push(
        (logs[later] - logs[earlier]) / F64(samples[later].frame - samples[earlier].frame)
      )
    }
  }

  statistics.median(slopes)
}
