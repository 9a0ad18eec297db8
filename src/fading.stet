// The correction for fading, which is given or fitted, and which all regions share.
import parallel
import ./experiment { Settings }
import ./fading_curve { Curve }
import ./faintness
import ./problem { Problem }
import ./quick_fading
import ./recording { Recording }
import ./resting
import ./series { Series }
import ./skipping { KeptFrames }
import ./statistics
import ./stretch { PlacedTrace, Stretch }
import ./survey { Bins, Condensed }
import ./traces { Block, Points }
import ./trend { Reading, Row }
import ./voters { Doubt, Pool, Voters }

// No camera could follow a larger drift, and correcting for one could overflow the kernel.
const max_drift = 1e6

// Fitting to the resting frames stops once the curve moves by less than this.
const settled_change = 1e-3
const max_refits = 4

pub type Source = given | fitted | unknown

// The curve is of the frames elapsed since frame `start`, and nothing fades before that.
pub type Fading {
  pub readonly source: Source,
  start: Size = 0,
  curve: Curve,
  pub readonly doubt: Doubt? = none,
}

// How many of the first frames have to be measured before the fading is known.
pub fn Fading.frames_to_fit(fish: Recording) -> Size {
  if fish.settings.fading is none { fish.settings.fitted_stretch(fish.frame_count()) } else { 0 }
}

// `blocks` has the uncorrected sums of those frames.
pub fn Fading.of(fish: Recording, blocks: [Block]) -> Fading {
  Fading.new(
    fish.settings,
    fish.kept,
    traces.first_measured(blocks, fish.kept) else 0,
    faintness.of_regions(fish, blocks),
    region => Points.of(blocks, region, fish.kept).into_series(),
  )
}

// `are_faint` has an item for each region. `trace_of` returns a region's uncorrected samples from
// all the kept frames of the fitted stretch. It's called again for each pass over them, so they're
// never all in memory. A fit sees the recording as if it began at the first sample of any region,
// which is in frame `start`.
fn Fading.new(
  settings: Settings,
  kept: KeptFrames,
  start: Size,
  are_faint: [Bool],
  trace_of: pure fn(Size) -> Series,
) -> Fading {
  frame_count = kept.frame_count()
  fading = if settings.fading is some(rates) {
    drift = (rates.reference_per_second - rates.signal_per_second) * settings.frame_seconds
    Fading { source: :given, curve: Curve { drift } }
  } else {
    stretch = Stretch.new(start, settings.fitted_stretch(frame_count), kept)
    fitted = fit(Bins.new(stretch), are_faint, region => stretch.place(positive(trace_of(region))))
    Fading { ..fitted, start }
  }

  if is_too_steep(fading.curve, frame_count - fading.start) {
    fail Problem {
      file: experiment.file_name,
      reason: "the {fading.source.name} fading changes the ratio over a millionfold, so set its true rates",
    }
  }

  fading
}

// What to multiply a frame's ratios by, to compare them with those of the frame in which fading
// starts. It's 1 up to that frame.
pub fn Fading.correction(self, frame: Int) -> F32 {
  F32((-@curve.change_by(max(frame - @start, 0))).exp())
}

fn is_too_steep(curve: Curve, length: Size) -> Bool {
  curve.change_by(length - 1).abs() > max_drift.ln()
}

fn positive(take trace: Series) -> Series {
  if count_positive(trace.ratios) == trace.size() {
    trace
  } else {
    trace.filter(sample => sample.ratio > 0.0)
  }
}

simd fn count_positive(ratios: [F64]) -> Int { ratios.count(ratio => ratio > 0.0) }

// The first pool of regions that gives a curve is used.
fn fit(bins: Bins, are_faint: [Bool], trace_of: pure fn(Size) -> PlacedTrace) -> Fading {
  for pool in Pool.all {
    Voters { regions, rows, doubt } =
      take Voters.choose(pool, are_faint, bins, trace_of) else continue
    curve = fit_curve(bins, rows, regions.size, at => trace_of(regions[at])) else continue
    return Fading { source: :fitted, curve, doubt }
  }

  Fading { source: :unknown, curve: Curve {} }
}

// From here on, `trace_of` returns each of `count` voters' traces.
fn fit_curve(
  bins: Bins,
  take rows: List<Row>,
  count: Size,
  trace_of: pure fn(Size) -> PlacedTrace,
) -> Curve? {
  readings = trend.shared_by(rows, bins.middles)

  // Without repeated responses, a fit to the resting frames could mistake a long rise for them.
  if fit_to_rest(readings, bins, count, trace_of) is some(curve)
      and resting.shows_repeated_responses(bins.stretch, curve, count, trace_of) {
    return curve
  }

  quick_fading.fit(readings, bins.stretch, :occasional) else Curve {
    drift: try fit_drift(
      bins.stretch.horizon,
      count,
      at => bins.evenly_spaced(bins.condense(trace_of(at))),
    ),
  }
}

// It takes the fading to tell which frames are at rest, and those frames to fit the fading. So each
// is found from the other in turn, starting from the trend of all frames.
fn fit_to_rest(
  first_trend: [Reading],
  bins: Bins,
  count: Size,
  trace_of: pure fn(Size) -> PlacedTrace,
) -> Curve? {
  var curve = try fit_between_responses(first_trend, bins)
  for _ in 0..max_refits {
    guess = curve
    rest = resting.Finder.new(bins.stretch, guess, count, trace_of)
    var rows = List<Row>()
    for row in take parallel.filled_by(
      count,
      at => Row.of(bins.condense(rest.without_activity(at, trace_of(at))), bins),
    ) {
      if take row is some(found) { rows.push(found) }
    }

    if rows.is_empty() { return none }
    var readings = trend.shared_by(rows, bins.middles)
    for edit reading in readings { reading.level += guess.change_by(reading.elapsed) }
    curve = try fit_between_responses(readings, bins)
    moves =
      readings.map(reading => curve.change_by(reading.elapsed) - guess.change_by(reading.elapsed))
    if moves.all(move => move.abs() < settled_change) { break }
  }

  curve
}

fn fit_between_responses(readings: [Reading], bins: Bins) -> Curve? {
  drift = try median_slope(readings.filter(reading => bins.is_evenly_spaced(reading.elapsed)))
  curve = quick_fading.fit(readings, bins.stretch, :repeated) else Curve { drift }
  if is_too_steep(curve, bins.stretch.length) { none } else { curve }
}

// All regions share one drift, so that a slow change in a few of them isn't taken for fading.
fn fit_drift(horizon: Size, count: Size, condensed: pure fn(Size) -> List<Condensed>) -> F64? {
  slopes = parallel.filled_by(count, at => {
    trace = condensed(at)
    if survey.can_predict(trace, horizon) { median_slope(trace.map(Reading.of)) } else { none }
  })

  statistics.median(slopes.filter_map(slope => slope))
}

// The Theil-Sen slope, which brief activity barely moves.
fn median_slope(readings: [Reading]) -> F64? {
  var slopes = List<F64>()
  for at, later in readings {
    for earlier in readings[..at] {
      slopes.push((later.level - earlier.level) / F64(later.elapsed - earlier.elapsed))
    }
  }

  statistics.median(slopes)
}
