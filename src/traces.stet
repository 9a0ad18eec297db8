// Every region's sums in every frame, which is most of what the program keeps in memory.
import leb128
import cpu/simd512
import ./regions { Region }
import ./series { Series }
import ./tally { Counts, Sums, Tally, lanes }

// Frames that are measured together, one in each lane.
pub data Frames { start: Size, end: Size } where start < end <= start + lanes

pub fn Frames.size(self) -> Size { @end - @start }

pub fn Frames.covering(start: Size, end: Size, size: Size = lanes) -> List<Frames> {
  List.filled_by((end - start).ceil_div(size), at => {
    Frames { start: start + at * size, end: min(start + (at + 1) * size, end) }
  })
}

// Each region's sums in some frames. Most regions use all of their pixels in all of those, so
// counts are only kept for the others, as LEB128 numbers.
pub type Block {
  pub readonly frames: Frames,
  sums: List<Sums>,
  factors: [F64; lanes] = [1.0; lanes],
  count_starts: Map<Size, Size> = Map(),
  count_bytes: List<u8> = [],
}

pub fn Block.new(frames: Frames, region_count: Size) -> Block {
  Block { frames, sums: List.filled(region_count, Sums {}) }
}

pub fn Block.put(edit self, region: Size, area: Int, found: Tally) {
  @sums[region] = found.sums
  if found.is_whole(area) { return }
  @count_starts[region] = @count_bytes.size
  for lane in 0..@frames.size() {
    counts = found.counts(lane)
    if counts.total() != area { panic("a point accounts for every pixel of its region") }
    for count in [counts.used, counts.saturated, counts.too_dim, counts.uncalibrated] {
      leb128.put(edit @count_bytes, u64(count))
    }
  }
}

// Multiplies each frame's ratios and uncertainties, as if each pixel's had been.
pub fn Block.scale(edit self, factor: fn(Size) -> F64) {
  for lane in 0..@frames.size() { @factors[lane] *= factor(@frames.start + lane) }
}

// Adds the ratio of each region that has one in this frame, times `factor`.
pub fn Block.add_ratios(self, frame: Size, factor: F64, edit ratios: List<F64>) {
  lane = frame - @frames.start
  for sums in @sums {
    // A usable pixel's reference is at least 1.
    if sums.reference[lane] > 0.0 {
      ratios.push(sums.signal[lane] / sums.reference[lane] * factor)
    }
  }
}

fn Block.next_count(self, edit at: Int) -> Size {
  Size(leb128.read(@count_bytes, edit at) else panic("each frame has four counts"))
}

// Frames in a row, in each of which a region had the same counts.
pub data Span { start: Size, end: Size, counts: Counts }

// One region's points, in each of the first frames.
pub type Points {
  pub readonly frame_count: Size,
  pub readonly spans: List<Span>,
  pub readonly series: Series,  // The points that used any pixels.
}

// The blocks follow one another from frame 0.
pub fn Points.of(blocks: [Block], regions: [Region], region: Size) -> Points {
  frame_count = blocks.last()?.frames.end else 0
  spans = spans_of(blocks, region, regions[region].area)
  var series = every_frame(blocks, region, frame_count)
  if spans.any(span => span.counts.used == 0) {
    is_measured = spans.flat_map(span => List.filled(span.end - span.start, span.counts.used > 0))
    series = series.filter(sample => is_measured[sample.frame])
  }

  Points { frame_count, spans, series }
}

pub fn Points.into_series(take self) -> Series { @series }

fn spans_of(blocks: [Block], region: Size, area: Size) -> List<Span> {
  var spans = List<Span>()
  for block in blocks {
    var at: Int = block.count_starts.get(region) else {
      add_span(edit spans, block.frames.start, block.frames.end, Counts { used: area })
      continue
    }

    for frame in block.frames.start..block.frames.end {
      add_span(edit spans, frame, frame + 1, Counts {
        used: block.next_count(edit at),
        saturated: block.next_count(edit at),
        too_dim: block.next_count(edit at),
        uncalibrated: block.next_count(edit at),
      })
    }
  }

  spans
}

inline fn add_span(edit spans: List<Span>, start: Size, end: Size, counts: Counts) {
  if edit spans.last() is some(last) and last.counts == counts {
    last.end = end
  } else {
    spans.push(Span { start, end, counts })
  }
}

// A region's sums are far apart in memory, so they're asked for this many blocks before they're
// used.
const blocks_ahead = 4

// A frame that used no pixels gets NaNs.
simd fn every_frame(blocks: [Block], region: Size, frame_count: Size) -> Series {
  simd512.enable()
  var ratios = List.filled(frame_count + lanes, 0.0)
  var uncertainties = List.filled(frame_count + lanes, 0.0)
  for at, block in blocks {
    if blocks.get(at + blocks_ahead) is some(later) { later.sums.prefetch(region) }
    sums = block.sums[region]
    var ratio = [0.0; lanes], uncertainty = [0.0; lanes]
    for k in 0..lanes {
      factor = block.factors[k]
      ratio[k] = sums.signal[k] * factor / sums.reference[k]
      uncertainty[k] = (sums.variance[k] * (factor * factor)).sqrt() / sums.reference[k]
    }

    // Any spare lanes are written over by the next block, or cut off.
    start = block.frames.start
    ratios[start..start + lanes].copy_from(ratio)
    uncertainties[start..start + lanes].copy_from(uncertainty)
  }

  ratios.truncate(frame_count)
  uncertainties.truncate(frame_count)
  Series { frames: List.filled_by(frame_count, frame => Size(frame)), ratios, uncertainties }
}
