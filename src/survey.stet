// Condenses every frame of the fitted stretch into the hundred or so bins that fading is fitted to.
// Picking one frame from each bin won't do, as those frames can fall in step with a stimulus.
//
// A bin is a range of places, so it has kept frames only.
import masks
import math
import sorted
import ./ranks
import ./stretch { PlacedTrace, Stretch }

// A stretch has this many equal bins, of which the first few are divided further.
const even_bins = 100

// This many of the first frames each have a bin to themselves.
const opening_frames = 12

// With fewer samples, one rise could pass for a trend.
pub const min_samples = 10

// Frames spread evenly over 0..end.
pub fn spread_over(end: Size) -> List<Size> {
  count = min(end, even_bins)
  List.filled_by(count, at => at * end / count)
}

data Bin { start: Size, end: Size }

fn Bin.middle(self) -> Size { (@start + @end) / 2 }

// A trace's median in one bin. `elapsed` is that of the bin's middle.
pub data Condensed { elapsed: Size, ratio: F64, uncertainty: F64 }

pub type Bins {
  pub readonly stretch: Stretch,
  pub readonly middles: List<Size>,  // The frames elapsed at each bin's middle.
  all: List<Bin>,
  is_even_middle: List<Bool>,  // For each number of frames elapsed.
  fourth_roots: List<F64>,     // Of each number of samples that a bin can have.
}

// It takes narrow bins to tell a quick part of the fading from a brief rise. They widen until
// they're like the others.
pub fn Bins.new(take stretch: Stretch) -> Bins {
  place_count = stretch.place_count()
  even_starts = spread_over(place_count)
  var edges = copy even_starts, place: Size = 0, width: Size = 1
  while width * even_bins < place_count {
    edges.push_unique(place)
    place += width
    width = 1 + place / opening_frames
  }

  edges.push(place_count)
  edges.sort()
  all = List.filled_by(edges.size - 1, at => Bin { start: edges[at], end: edges[at + 1] })
  middles = all.map(bin => stretch.elapsed_at[bin.middle()])
  var is_even_middle = List.filled(stretch.length, false)
  for at, bin in all { is_even_middle[middles[at]] = even_starts.has(bin.start) }
  fourth_roots = List.filled_by(place_count.ceil_div(even_bins) + 1, count => F64(count).pow(0.25))
  Bins { stretch, middles, all, is_even_middle, fourth_roots }
}

// Returns a sample for each bin in which the trace has any.
pub fn Bins.condense(self, trace: PlacedTrace) -> List<Condensed> {
  var condensed = List<Condensed>(), start: Size = 0
  condensed.reserve(@all.size)
  for bin in @all {
    var end = min(start + bin.end - bin.start, trace.size())
    while end > start and trace.places[end - 1] >= bin.end { end -= 1 }
    if start == end { continue }

    // The median of an odd number is a real sample, and on a slope it's the middle frame's.
    count = (end - start - 1) | 1
    Measurement { ratio, uncertainty } = median_sample(trace, end - count, count)

    // Noise would shrink by the square root, but the low tails of responses don't average out.
    condensed.push(Condensed {
      elapsed: @stretch.elapsed_at[bin.middle()],
      ratio,
      uncertainty: uncertainty / @fourth_roots[count],
    })

    start = end
  }

  condensed
}

// Whether a bin's middle is one of the evenly spaced ones, and not an extra one of the opening.
pub fn Bins.is_evenly_spaced(self, elapsed: Size) -> Bool { @is_even_middle[elapsed] }

pub fn Bins.evenly_spaced(self, condensed: [Condensed]) -> List<Condensed> {
  condensed.filter(sample => @is_evenly_spaced(sample.elapsed))
}

// Whether the samples are spread widely enough to predict the `horizon` frames from the start of
// the stretch.
//
// A line through a short stretch is far off at the other end of a recording, which would look like
// a rise. So its standard error, at both ends, has to be no more than that of one sample.
pub fn can_predict(samples: [Condensed], horizon: Size) -> Bool {
  if samples.size < min_samples { return false }
  center = math.sum_of(samples, sample => F64(sample.elapsed)) / F64(samples.size)
  spread = math.sum_of(samples, sample => (F64(sample.elapsed) - center).powi(2))
  max(center, F64(horizon - 1) - center) <= spread.sqrt()
}

data Measurement { ratio: F64, uncertainty: F64 }

inline fn measurement_at(trace: PlacedTrace, at: Size) -> Measurement {
  Measurement { ratio: trace.ratios[at], uncertainty: trace.uncertainties[at] }
}

inline fn median_sample(trace: PlacedTrace, start: Size, count: Size) -> Measurement {
  if count <= ranks.max_few and start + count.round_up(ranks.block_size) <= trace.size() {
    medians = ranks.among_few(trace.ratios[start..], count, count / 2)
    if medians.is_power_of_two() {
      return measurement_at(trace, start + masks.first_set_bit(medians))
    }
  }

  selected_median(trace, start, count)
}

// This also decides which of several tied samples gives the uncertainty.
fn selected_median(trace: PlacedTrace, start: Size, count: Size) -> Measurement {
  var samples = List.filled_by(count, at => measurement_at(trace, start + at))
  sorted.select_nth(edit samples, count / 2, (a, b) => a.ratio < b.ratio)
  samples[count / 2]
}
