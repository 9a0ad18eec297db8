// Each marker fades exponentially at its own rate, so their ratio drifts at the difference.
import math
import ./experiment { Settings }
import ./problem { Problem }
import ./rises { Sample }
import ./statistics

// With fewer samples, one rise could pass for a trend.
const min_samples = 10

// No camera could follow a larger drift, and correcting for one could overflow the kernel.
const max_drift = 1e6

pub type Source = given | fitted | unknown

// At rest, the ratio in frame n is exp(drift * n) times that in frame 0.
pub type Fading { pub readonly source: Source, drift: F64 }

// `survey` has some of each region's uncorrected points, from the frames in which it's mostly at
// rest.
pub fn Fading.new(settings: Settings, frame_count: Size, survey: [List<Sample>]) -> Fading {
  fading = if settings.fading is some(rates) {
    Fading {
      source: :given,
      drift: (rates.reference_per_second - rates.signal_per_second) * settings.frame_seconds,
    }
  } else if fit(survey, frame_count) is some(drift) {
    Fading { source: :fitted, drift }
  } else {
    Fading { source: :unknown, drift: 0.0 }
  }

  if fading.drift.abs() * F64(frame_count - 1) > max_drift.ln() {
    fail Problem {
      file: experiment.file_name,
      reason: "the {fading.source.name} fading changes the ratio over a millionfold, so set its true rates",
    }
  }

  fading
}

// What to multiply a frame's ratios by, to compare them with frame 0's.
pub fn Fading.correction(self, frame: Int) -> F32 { F32((-@drift * F64(frame)).exp()) }

// All regions share one drift, so that a slow change in a few of them isn't taken for fading.
fn fit(survey: [List<Sample>], frame_count: Size) -> F64? {
  statistics.median(survey.filter_map(trace => {
    samples = trace.filter(sample => sample.ratio > 0.0)
    if can_fit(samples, frame_count) { median_slope(samples) } else { none }
  }))
}

// A line through a short stretch is far off at the other end of a recording, which would look like
// a rise. So its standard error, at both ends, has to be no more than that of one sample.
fn can_fit(samples: [Sample], frame_count: Size) -> Bool {
  if samples.size < min_samples { return false }
  center = math.sum_of(samples, sample => F64(sample.frame)) / F64(samples.size)
  spread = math.sum_of(samples, sample => (F64(sample.frame) - center).powi(2))
  max(center, F64(frame_count - 1) - center) <= spread.sqrt()
}

// The Theil-Sen slope of the ratio's logarithm, which brief activity barely moves.
fn median_slope(samples: [Sample]) -> F64? {
  logs = samples.map(sample => sample.ratio.ln())
  var slopes = List<F64>()
  for later in 0..samples.size {
    for earlier in 0..later {
      slopes.push(
        (logs[later] - logs[earlier]) / F64(samples[later].frame - samples[earlier].frame)
      )
    }
  }

  statistics.median(slopes)
}
