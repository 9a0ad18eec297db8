// The correction for fading, which is given or fitted, and which all regions share.
import math
import parallel
import ./noisiness { Quality }
import ./experiment { Settings }
import ./fading_curve { Curve }
import ./problem { Problem }
import ./quick_fading
import ./resting
import ./series { Series }
import ./skipping { KeptFrames }
import ./statistics
import ./stretch { PlacedTrace, Stretch }
import ./survey { Bins, Condensed }
import ./trend { Reading, Row }

// With fewer samples, one rise could pass for a trend.
const min_samples = 10

// A quick part may be over after the first of this many equal parts of the fitted stretch.
const opening_parts = 20

// No camera could follow a larger drift, and correcting for one could overflow the kernel.
const max_drift = 1e6

// Fitting to the resting frames stops once the curve moves by less than this.
const settled_change = 1e-3
const max_refits = 4

pub type Source = given | fitted | unknown

// Why a fit may be wrong.
pub type Doubt = few_regions(fitted: Size) | faint_regions

// The curve is of the frames elapsed since frame `start`, and nothing fades before that.
pub type Fading {
  pub readonly source: Source,
  start: Size = 0,
  curve: Curve,
  pub readonly doubt: Doubt? = none,
}

// `are_faint` has an item for each region. `trace_of` returns a region's uncorrected samples from
// all the kept frames of the fitted stretch. It's called again for each pass over them, so they're
// never all in memory. A fit sees the recording as if it began at the first sample of any region,
// which is in frame `start`.
pub fn Fading.new(
  settings: Settings,
  kept: KeptFrames,
  start: Size,
  are_faint: [Bool],
  trace_of: pure fn(Size) -> Series,
) -> Fading {
  frame_count = kept.frame_count()
  fading = if settings.fading is some(rates) {
    drift = (rates.reference_per_second - rates.signal_per_second) * settings.frame_seconds
    Fading { source: :given, curve: Curve { drift } }
  } else {
    stretch = Stretch.new(start, settings.fitted_stretch(frame_count), kept)
    fitted = fit_best_regions(
      Bins.new(stretch),
      are_faint,
      region => stretch.place(positive(trace_of(region))),
    )
    Fading { ..fitted, start }
  }

  if is_too_steep(fading.curve, frame_count - fading.start) {
    fail Problem {
      file: experiment.file_name,
      reason: "the {fading.source.name} fading changes the ratio over a millionfold, so set its true rates",
    }
  }

  fading
}

// What to multiply a frame's ratios by, to compare them with those of the frame in which fading
// starts. It's 1 up to that frame.
pub fn Fading.correction(self, frame: Int) -> F32 {
  F32((-@curve.change_by(max(frame - @start, 0))).exp())
}

fn is_too_steep(curve: Curve, length: Size) -> Bool {
  curve.change_by(length - 1).abs() > max_drift.ln()
}

fn positive(take trace: Series) -> Series {
  if count_positive(trace.ratios) == trace.size() {
    trace
  } else {
    trace.filter(sample => sample.ratio > 0.0)
  }
}

simd fn count_positive(ratios: [F64]) -> Int { ratios.count(ratio => ratio > 0.0) }

// Faint regions are only fitted to if the others can't be.
fn fit_best_regions(
  bins: Bins,
  are_faint: [Bool],
  trace_of: pure fn(Size) -> PlacedTrace,
) -> Fading {
  clear = List.filled_by(are_faint.size, at => Size(at)).filter(region => not are_faint[region])
  if fit(bins, clear.size, at => trace_of(clear[at])) is some((curve, noisy_count)) {
    used = clear.size - noisy_count
    doubt = if 2 * used < are_faint.size { some(Doubt.few_regions(used)) } else { none }
    return Fading { source: :fitted, curve, doubt }
  }

  if fit(bins, are_faint.size, trace_of) is some((curve, _)) {
    return Fading { source: :fitted, curve, doubt: :faint_regions }
  }

  Fading { source: :unknown, curve: Curve {} }
}

// What a first pass finds in a region that has enough samples.
data Candidate { region: Size, is_spread: Bool, quality: Quality, row: Row? }

fn Candidate.new(region: Size, trace: PlacedTrace, bins: Bins) -> Candidate? {
  if trace.size() < min_samples { return none }
  condensed = bins.condense(trace)
  is_spread = can_fit(evenly_spaced(condensed, bins), bins.stretch.horizon)
  is_early = trace.places[0] * opening_parts < bins.stretch.place_count()
  quality = Quality.new(trace, is_spread and is_early)
  Candidate { region, is_spread, quality, row: row_of(condensed, bins) }
}

// Also returns how many of the regions were left out as noisy.
fn fit(bins: Bins, region_count: Size, trace_of: pure fn(Size) -> PlacedTrace) -> (Curve, Size)? {
  var candidates = List<Candidate>()
  for found in take parallel.filled_by(region_count, region => {
    Candidate.new(region, trace_of(region), bins)
  }) {
    if take found is some(candidate) { candidates.push(candidate) }
  }

  if not candidates.any(candidate => candidate.is_spread) { return none }
  limit = noisiness.noise_limit(candidates.map(candidate => candidate.quality))
  var regions = List<Size>(), rows = List<Row>(), noisy_count: Size = 0
  for candidate in take candidates {
    if candidate.quality.noise > limit {
      noisy_count += 1
    } else {
      regions.push(candidate.region)
      if take candidate.row is some(placed) { rows.push(placed) }
    }
  }

  (try fit_curve(bins, regions, rows, trace_of), noisy_count)
}

fn fit_curve(
  bins: Bins,
  regions: [Size],
  take rows: List<Row>,
  trace_of: pure fn(Size) -> PlacedTrace,
) -> Curve? {
  readings = trend.shared_by(rows, bins.middles)

  // Without repeated responses, a fit to the resting frames could mistake a long rise for them.
  if fit_to_rest(readings, bins, regions.size, at => trace_of(regions[at])) is some(curve)
      and resting.shows_repeated_responses(
        bins.stretch,
        curve,
        regions.size,
        at => trace_of(regions[at]),
      ) {
    return curve
  }

  quick_fading.fit(readings, bins.stretch, :occasional) else Curve {
    drift: try fit_drift(
      bins.stretch.horizon,
      regions.size,
      at => evenly_spaced(bins.condense(trace_of(regions[at])), bins),
    ),
  }
}

fn evenly_spaced(condensed: [Condensed], bins: Bins) -> List<Condensed> {
  condensed.filter(sample => bins.is_evenly_spaced(sample.elapsed))
}

fn row_of(condensed: [Condensed], bins: Bins) -> Row? {
  if condensed.size >= min_samples { Row.new(condensed, bins.middles) } else { none }
}

// It takes the fading to tell which frames are at rest, and those frames to fit the fading. So each
// is found from the other in turn, starting from the trend of all frames.
fn fit_to_rest(
  first_trend: [Reading],
  bins: Bins,
  count: Size,
  trace_of: pure fn(Size) -> PlacedTrace,
) -> Curve? {
  var curve = try fit_between_responses(first_trend, bins)
  for _ in 0..max_refits {
    guess = curve
    rest = resting.Finder.new(bins.stretch, guess, count, trace_of)
    var rows = List<Row>()
    for row in take parallel.filled_by(
      count,
      at => row_of(bins.condense(rest.without_activity(at, trace_of(at))), bins),
    ) {
      if take row is some(placed) { rows.push(placed) }
    }

    if rows.is_empty() { return none }
    var readings = trend.shared_by(rows, bins.middles)
    for edit reading in readings { reading.level += guess.change_by(reading.elapsed) }
    curve = try fit_between_responses(readings, bins)
    moves =
      readings.map(reading => curve.change_by(reading.elapsed) - guess.change_by(reading.elapsed))
    if moves.all(move => move.abs() < settled_change) { break }
  }

  curve
}

fn fit_between_responses(readings: [Reading], bins: Bins) -> Curve? {
  drift = try median_slope(readings.filter(reading => bins.is_evenly_spaced(reading.elapsed)))
  curve = quick_fading.fit(readings, bins.stretch, :repeated) else Curve { drift }
  if is_too_steep(curve, bins.stretch.length) { none } else { curve }
}

// All regions share one drift, so that a slow change in a few of them isn't taken for fading.
fn fit_drift(horizon: Size, count: Size, condensed: pure fn(Size) -> List<Condensed>) -> F64? {
  slopes = parallel.filled_by(count, at => {
    trace = condensed(at)
    if can_fit(trace, horizon) { median_slope(trace.map(Reading.of)) } else { none }
  })

  statistics.median(slopes.filter_map(slope => slope))
}

// A line through a short stretch is far off at the other end of a recording, which would look like
// a rise. So its standard error, at both ends, has to be no more than that of one sample.
fn can_fit(samples: [Condensed], horizon: Size) -> Bool {
  if samples.size < min_samples { return false }
  center = math.sum_of(samples, sample => F64(sample.elapsed)) / F64(samples.size)
  spread = math.sum_of(samples, sample => (F64(sample.elapsed) - center).powi(2))
  max(center, F64(horizon - 1) - center) <= spread.sqrt()
}

// The Theil-Sen slope, which brief activity barely moves.
fn median_slope(readings: [Reading]) -> F64? {
  var slopes = List<F64>()
  for at, later in readings {
    for earlier in readings[..at] {
      slopes.push((later.level - earlier.level) / F64(later.elapsed - earlier.elapsed))
    }
  }

  statistics.median(slopes)
}
