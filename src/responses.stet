// Averages a region's trace over the trials of a stimulus, and judges whether it responded.
import ./series { Series }
import ./stimuli { Trials }
import ./t_test { Estimate, mean_of }
import ./traces { Points, Span }

const min_trials = 3
const max_p = 0.01

pub type Verdict = up | down | unchanged | unjudged

// A region's ratios in each frame of a trial.
data Trial { start: Size, ratios: [F64] }

// The trials in which the region has a ratio in every frame.
fn whole_trials(series: Series, trials: Trials) -> List<Trial> {
  (before, after) = (trials.stimulus.before_frames, trials.stimulus.after_frames)
  var whole = List<Trial>()
  for onset in trials.onsets {
    if ratios_in(series, onset - before, onset + after) is some(ratios) {
      whole.push(Trial { start: onset - before, ratios })
    }
  }

  whole
}

// Returns none if any of these frames has no ratio.
fn ratios_in(series: Series, start: Size, end: Size) -> [F64]? {
  first = series.frames.partition_point(frame => frame < start)
  last = first + (end - 1 - start)
  if series.frames.get(last) == end - 1 { series.ratios[first..last + 1] } else { none }
}

pub data PixelRange { fewest: Size, most: Size }

// The range of the pixels used in the frames of these trials.
fn pixels_in(spans: [Span], counted: [Trial]) -> PixelRange? {
  var used = List<Size>()
  for trial in counted {
    first = spans.partition_point(span => span.end <= trial.start)
    end = spans.partition_point(span => span.start < trial.start + trial.ratios.size)
    for span in spans[first..end] { used.push(span.counts.used) }
  }

  PixelRange { fewest: try used.min(), most: try used.max() }
}

// There's no size, and there are no changes, unless a trial counts and the mean baseline is
// positive.
pub data Response {
  trials: Size,
  pixels: PixelRange?,
  size: Estimate? = none,
  changes: List<Estimate> = [],  // For each frame of a trial.
}

pub fn Response.of(points: Points, trials: Trials) -> Response {
  counted = whole_trials(points.series, trials)
  var response = Response { trials: counted.size, pixels: pixels_in(points.spans, counted) }
  if counted.is_empty() { return response }
  before = trials.stimulus.before_frames
  baselines = counted.map(trial => mean_of(trial.ratios[..before]))
  level = mean_of(baselines)
  if level <= 0.0 { return response }
  response.size = Estimate.of(List.filled_by(counted.size, at => {
    (mean_of(counted[at].ratios[before..]) - baselines[at]) / level
  }))

  var changes = List.filled(counted.size, 0.0)
  for frame in 0..before + trials.stimulus.after_frames {
    for at, trial in counted { changes[at] = (trial.ratios[frame] - baselines[at]) / level }
    response.changes.push(Estimate.of(changes))
  }

  response
}

pub fn Response.p(self) -> F64? {
  if @trials < min_trials { none } else { (try @size).p() }
}

// A response has to be at least `fraction` from zero.
pub fn Response.verdict(self, fraction: F64) -> Verdict {
  (some(p), some(size)) = (@p(), @size) else return :unjudged
  if p < max_p and size.mean.abs() >= fraction {
    if size.mean > 0.0 { :up } else { :down }
  } else {
    :unchanged
  }
}
