// Averages a region's trace over the trials of a stimulus, and judges whether it responded.
import ./series { Series }
import ./stimuli { Trials }
import ./t_test { Estimate, mean_of }
import ./traces { Points, Span }

const min_trials = 3
const max_p = 0.01

pub type Verdict = up | down | unchanged | unjudged

// A region's ratios in each frame of a trial.
data Trial { start: Size, ratios: [F64] }

spec fn has_every_frame(series: Series, start: Int, end: Int) -> Bool {
  every frame in start..end {
    any found in series.frames { found == frame }
  }
}

// Whether these are the series's ratios in consecutive frames, from `start` on.
spec fn are_from(ratios: [F64], series: Series, start: Int) -> Bool {
  every at, frame in series.frames {
    if start <= frame < start + ratios.size { identical(ratios[frame - start], series.ratios[at]) }
  }
}

// The trials in which the region has a ratio in every frame.
fn whole_trials(series: Series, trials: Trials) -> List<Trial> {
  proved require series.is_in_order()

  spec stimulus = trials.stimulus

  // Each of those is taken once, and no other is.
  claim result.map(trial => trial.start + stimulus.before_frames)
    == trials.onsets
      .filter(
        onset => has_every_frame(
          series,
          onset - stimulus.before_frames,
          onset + stimulus.after_frames,
        )
      )
      .map(onset => Int(onset))

  // It's taken whole, with the ratios of its own frames.
  claim every trial in result {
    trial.ratios.size == stimulus.before_frames + stimulus.after_frames
      and are_from(trial.ratios, series, trial.start)
  }

  (before, after) = (trials.stimulus.before_frames, trials.stimulus.after_frames)
  var whole = List<Trial>()
  for onset in trials.onsets {
    if ratios_in(series, onset - before, onset + after) is some(ratios) {
      whole.push(Trial { start: onset - before, ratios })
    }
  }

  whole
}

// Returns none if any of these frames has no ratio.
fn ratios_in(series: Series, start: Size, end: Size) -> [F64]? {
  proved require series.is_in_order() and start < end
  claim (result is not none) == has_every_frame(series, start, end)
  claim if result is some(ratios) {
    ratios.size == end - start and are_from(ratios, series, start)
  }

  first = series.frames.partition_point(frame => frame < start)
  last = first + (end - 1 - start)
  prove if has_every_frame(series, start, end) { series.frames.get(last) == end - 1 } by {
    proof follow_one_another(series, first, start, end)
  }

  prove if series.frames.get(last) == end - 1 {
    every frame in start..end { series.frames[first + frame - start] == frame }
  }

  if series.frames.get(last) == end - 1 { series.ratios[first..last + 1] } else { none }
}

proof fn follow_one_another(series: Series, first: Int, start: Int, end: Int) {
  require series.is_in_order(), start < end, has_every_frame(series, start, end)
  require every at, frame in series.frames { (at < first) == (frame < start) }
  require 0 <= first <= series.frames.size
  decreases end - start

  claim series.frames.get(first + (end - 1 - start)) == end - 1

  if start < end - 1 { follow_one_another(series, first, start, end - 1) }
}

pub data PixelRange { fewest: Size, most: Size }

// The range of the pixels used in the frames of these trials.
fn pixels_in(spans: [Span], counted: [Trial]) -> PixelRange? {
  var used = List<Size>()
  for trial in counted {
    first = spans.partition_point(span => span.end <= trial.start)
    end = spans.partition_point(span => span.start < trial.start + trial.ratios.size)
    for span in spans[first..end] { used.push(span.counts.used) }
  }

  PixelRange { fewest: try used.min(), most: try used.max() }
}

// There's no size, and there are no changes, unless a trial counts and the mean baseline is
// positive.
pub data Response {
  trials: Size,
  pixels: PixelRange?,
  size: Estimate? = none,
  changes: List<Estimate> = [],  // For each frame of a trial.
}

pub fn Response.of(points: Points, trials: Trials) -> Response {
  proof points.are_in_order()
  counted = whole_trials(points.series, trials)
  var response = Response { trials: counted.size, pixels: pixels_in(points.spans, counted) }
  if counted.is_empty() { return response }
  before = trials.stimulus.before_frames
  baselines = counted.map(trial => mean_of(trial.ratios[..before]))
  level = mean_of(baselines)
  if level <= 0.0 { return response }
  response.size = Estimate.of(List.filled_by(counted.size, at => {
    (mean_of(counted[at].ratios[before..]) - baselines[at]) / level
  }))

  var changes = List.filled(counted.size, 0.0)
  for frame in 0..before + trials.stimulus.after_frames {
    for at, trial in counted { changes[at] = (trial.ratios[frame] - baselines[at]) / level }
    response.changes.push(Estimate.of(changes))
  }

  response
}

pub fn Response.p(self) -> F64? {
  if @trials < min_trials { none } else { (try @size).p() }
}

// A response has to be at least `fraction` from zero.
pub fn Response.verdict(self, fraction: F64) -> Verdict {
  // No region is said to respond on under three trials, or by too little, or the wrong way.
  claim if result is :up | :down {
    @trials >= 3
      and @size is some(size)
      and size.mean.abs() >= fraction
      and (result is :up) == (size.mean > 0.0)
  }

  (some(p), some(size)) = (@p(), @size) else return :unjudged
  if p < max_p and size.mean.abs() >= fraction {
    if size.mean > 0.0 { :up } else { :down }
  } else {
    :unchanged
  }
}
