// Condenses every frame of the fitted stretch into the hundred or so bins that fading is fitted to.
// Picking one frame from each bin won't do, as those frames can fall in step with a stimulus.
//
// A bin has kept frames only, and a trace here numbers them with the skipped ones' gaps closed.
import masks
import sorted
import ./ranks
import ./series { Sample, Series }
import ./skipping { KeptFrames }

// A stretch has this many equal bins, of which the first few are divided further.
const even_bins = 100

// This many of the first frames each have a bin to themselves.
const opening_frames = 12

// Frames spread evenly over 0..end.
pub fn spread_over(end: Size) -> List<Size> {
  count = min(end, even_bins)
  List.filled_by(count, at => at * end / count)
}

data Bin { start: Size, end: Size }

fn Bin.middle(self) -> Size { (@start + @end) / 2 }

pub type Bins {
  pub readonly stretch: Size,
  pub readonly frames: List<Size>,  // Those of the stretch that are kept.
  pub readonly middles: List<Size>,
  all: List<Bin>,
  is_even_middle: List<Bool>,  // For each frame.
  fourth_roots: List<F64>,     // Of each number of samples that a bin can have.
}

// It takes narrow bins to tell a quick part of the fading from a brief rise. They widen until
// they're like the others.
pub fn Bins.new(stretch: Size, kept: KeptFrames) -> Bins {
  frames = kept.before(stretch)
  even_starts = spread_over(frames.size)
  var edges = copy even_starts, frame: Size = 0, width: Size = 1
  while width * even_bins < frames.size {
    edges.push_unique(frame)
    frame += width
    width = 1 + frame / opening_frames
  }

  edges.push(frames.size)
  edges.sort()
  all = List.filled_by(edges.size - 1, at => Bin { start: edges[at], end: edges[at + 1] })
  var is_even_middle = List.filled(stretch, false)
  for bin in all {
    is_even_middle[frames[bin.middle()]] = even_starts.has(bin.start)
  }

  fourth_roots = List.filled_by(frames.size.ceil_div(even_bins) + 1, count => F64(count).pow(0.25))
  middles = all.map(bin => frames[bin.middle()])
  Bins { stretch, frames, middles, all, is_even_middle, fourth_roots }
}

// Returns a sample for each bin in which the trace has any, with its frame's true number.
pub fn Bins.condense(self, trace: Series) -> List<Sample> {
  var condensed = List<Sample>(), start: Size = 0
  condensed.reserve(@all.size)
  for bin in @all {
    var end = min(start + bin.end - bin.start, trace.size())
    while end > start and trace.frames[end - 1] >= bin.end { end -= 1 }
    if start == end { continue }

    // The median of an odd number is a real sample, and on a slope it's the middle frame's.
    count = (end - start - 1) | 1
    Sample { ratio, uncertainty, .. } = median_sample(trace, end - count, count)

    // Noise would shrink by the square root, but the low tails of responses don't average out.
    condensed.push(Sample {
      frame: @frames[bin.middle()],
      ratio,
      uncertainty: uncertainty / @fourth_roots[count],
    })

    start = end
  }

  condensed
}

// Whether a condensed sample's frame is one of the evenly spaced ones, and not an extra one of the
// opening.
pub fn Bins.is_evenly_spaced(self, frame: Size) -> Bool { @is_even_middle[frame] }

inline fn median_sample(trace: Series, start: Size, count: Size) -> Sample {
  if count <= ranks.max_few and start + count.round_up(ranks.block_size) <= trace.size() {
    medians = ranks.among_few(trace.ratios[start..], count, count / 2)
    if medians.is_power_of_two() { return trace.at(start + masks.first_set_bit(medians)) }
  }

  selected_median(trace, start, count)
}

// This also decides which of several tied samples gives the uncertainty.
fn selected_median(trace: Series, start: Size, count: Size) -> Sample {
  var samples = List.filled_by(count, at => trace.at(start + at))
  sorted.select_nth(edit samples, count / 2, (a, b) => a.ratio < b.ratio)
  samples[count / 2]
}
