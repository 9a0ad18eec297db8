// Condenses every frame of the fitted stretch into the hundred or so bins that fading is fitted to.
// Picking one frame from each bin won't do, as those frames can fall in step with a stimulus.
import sorted
import ./series { Sample }

// A stretch has this many equal bins, of which the first few are divided further.
const even_bins = 100

// This many of the first frames each have a bin to themselves.
const opening_frames = 12

// Frames spread evenly over 0..end.
pub fn spread_over(end: Size) -> List<Size> {
  count = min(end, even_bins)
  List.filled_by(count, at => at * end / count)
}

data Bin { start: Size, end: Size }

fn Bin.middle(self) -> Size { (@start + @end) / 2 }

pub type Bins { pub readonly stretch: Size, all: List<Bin>, even_middles: Set<Size> }

// It takes narrow bins to tell a quick part of the fading from a brief rise. They widen until
// they're like the others.
pub fn Bins.new(stretch: Size) -> Bins {
  even_starts = spread_over(stretch)
  var edges = copy even_starts, frame: Size = 0, width: Size = 1
  while width * even_bins < stretch {
    edges.push_unique(frame)
    frame += width
    width = 1 + frame / opening_frames
  }

  edges.push(stretch)
  edges.sort()
  all = List.filled_by(edges.size - 1, at => Bin { start: edges[at], end: edges[at + 1] })
  even = all.filter(bin => even_starts.has(bin.start))
  Bins { stretch, all, even_middles: Set.of(even.map(bin => bin.middle())) }
}

// Returns a sample for each bin in which the trace has any.
pub fn Bins.condense(self, trace: [Sample]) -> List<Sample> {
  @all.filter_map(bin => bin.median_of(trace))
}

// Whether a condensed sample's frame is one of the evenly spaced ones, and not an extra one of the
// opening.
pub fn Bins.is_evenly_spaced(self, frame: Size) -> Bool { @even_middles.has(frame) }

fn Bin.median_of(self, trace: [Sample]) -> Sample? {
  start = trace.partition_point(sample => sample.frame < @start)
  end = trace.partition_point(sample => sample.frame < @end)
  if start == end { return none }

  // The median of an odd number is a real sample, and on a slope it's the middle frame's.
  var samples = copy trace[start + 1 - (end - start) % 2..end]
  sorted.select_nth(edit samples, samples.size / 2, (a, b) => a.ratio < b.ratio)
  Sample { ratio, uncertainty, .. } = samples[samples.size / 2]

  // Noise would shrink by the square root, but the faint tails of responses don't average out.
  Sample { frame: @middle(), ratio, uncertainty: uncertainty / F64(samples.size).pow(0.25) }
}
