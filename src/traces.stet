// Every region's sums in every frame, which is most of what the program keeps in memory.
import cpu/simd512
import ./packed_counts
import ./ratios { Verdict }
import ./regions { Region }
import ./series { Series }
import ./skipping { KeptFrames }
import ./tally { Counts, Sums, Tally, lanes }

// Frames that are measured together, one in each lane.
pub data Frames { start: Size, end: Size } where start < end <= start + lanes

pub fn Frames.size(self) -> Size { @end - @start }

pub fn Frames.covering(start: Size, end: Size, size: Size = lanes) -> List<Frames> {
  List.filled_by((end - start).ceil_div(size), at => {
    Frames { start: start + at * size, end: min(start + (at + 1) * size, end) }
  })
}

// Each region's sums in some frames. Most regions use all of their pixels in all of those, so
// counts are only kept for the others.
pub type Block {
  pub readonly frames: Frames,
  pub readonly regions: Frozen<List<Region>>,
  pub readonly sums: List<Sums>,
  pub readonly counts: ProofOnly<List<List<Counts>>>,  // By region, and then by lane.
  factors: [F64; lanes] = [1.0; lanes],
  count_starts: Map<Size, Size> = Map(),
  count_bytes: List<u8> = [],
}
  claim @sums.size == @regions.size and @counts.size == @regions.size
  claim every counts in @counts { counts.size == @frames.size() }
  // Each point accounts for every pixel of its region.
  claim every region, all in @counts {
    every counts in all { counts.total() == @regions[region].area }
  }
  claim every region, all in @counts {
    match @count_starts.get(region) {
      some(start) => packed_counts.has_at(@count_bytes, start, all)
      none => every counts in all { counts == Counts { used: @regions[region].area } }
    }
  }

spec fn all_used(region: Region, frames: Frames) -> [Counts] {
  range_list(frames.start, frames.end).map(_ => Counts { used: region.area })
}

pub fn Block.new(frames: Frames, take regions: Frozen<List<Region>>) -> Block {
  claim result.frames == frames and result.regions == regions

  Block {
    frames,
    sums: List.filled(regions.size, Sums {}),
    counts: proof_only(regions.value.map(region => all_used(region, frames))),
    regions,
  }
}

// Whether a region's points have this tally's sums and counts.
pub spec fn Block.has(self, region: Int, found: Tally) -> Bool {
  0 <= region < @regions.size
    and identical(@sums[region], found.sums)
    and found.starts_with(@counts[region])
}

pub fn Block.put(edit self, region: Size, found: Tally) {
  proved require region < @regions.size
  proved require every k in 0..lanes { found.total(k) == @regions[region].area }
  claim @has(region, found)
  claim every other in 0..@regions.size {
    other == region
      or (identical(@sums[other], (old @sums)[other]) and @counts[other] == (old @counts)[other])
  }

  @sums[region] = found.sums
  if found.is_whole(@regions[region].area) {
    _ = @count_starts.swap_remove(region)
    @counts = proof_only(@counts.with_item_at(region, all_used(@regions[region], @frames)))
  } else {
    @count_starts[region] = @count_bytes.size
    written = packed_counts.put(edit @count_bytes, found, @frames.size())
    @counts = proof_only(@counts.with_item_at(region, written))
  }
}

// Multiplies each frame's ratios and uncertainties, as if each pixel's had been.
pub fn Block.scale(edit self, factor: fn(Size) -> F64) {
  for lane in 0..@frames.size() { @factors[lane] *= factor(@frames.start + lane) }
}

// Adds the ratio of each region that has one in this frame, times `factor`.
pub fn Block.add_ratios(self, frame: Size, factor: F64, edit ratios: List<F64>) {
  lane = frame - @frames.start
  for sums in @sums {
    // A usable pixel's reference is at least 1.
    if sums.reference[lane] > 0.0 {
      ratios.push(sums.signal[lane] / sums.reference[lane] * factor)
    }
  }
}

// The first of the blocks' frames that's kept, and in which any region has a ratio.
pub fn first_measured(blocks: [Block], kept: KeptFrames) -> Size? {
  for block in blocks {
    for lane in 0..block.frames.size() {
      frame = block.frames.start + lane
      if kept.has(frame) and block.sums.any(sums => sums.reference[lane] > 0.0) { return frame }
    }
  }

  none
}

// The total reference of a region's usable pixels, in each of the blocks' frames.
pub fn references_of(blocks: [Block], region: Size) -> List<F64> {
  var totals = List<F64>()
  for block in blocks {
    totals.extend(block.sums[region].reference[..block.frames.size()])
  }

  totals
}

// Frames in a row, in each of which a region had the same counts.
pub data Span { start: Size, end: Size, counts: Counts }

// A skipped frame counts no pixels at all, and any other counts all of its region's.
pub fn Span.is_skipped(self) -> Bool { @counts == Counts {} }

// Whether each of the first frames is in just one span, and the spans are in order.
pub spec fn cover(spans: [Span], frame_count: Int) -> Bool {
  (spans.last()?.end else 0) == frame_count and every at, span in spans {
    span.start < span.end <= frame_count
      and span.start == if at == 0 { 0 } else { spans[at - 1].end }
  }
}

// The blocks follow one another from frame 0.
fn are_in_order(blocks: [Block]) -> Bool {
  every at, block in blocks {
    block.frames.start == if at == 0 { 0 } else { blocks[at - 1].frames.end }
  }
}

// A region's counts in each frame.
spec fn counts_of(blocks: [Block], region: Size) -> [Counts] {
  blocks.flat_map(block => block.counts.get(region) else [])
}

spec fn as_kept(counts: [Counts], kept: KeptFrames) -> [Counts] {
  range_list(0, counts.size).map(frame => if kept.has(frame) { counts[frame] } else { Counts {} })
}

spec fn states(spans: [Span], counts: [Counts]) -> Bool {
  cover(spans, counts.size) and every span in spans {
    every frame in span.start..span.end { counts[frame] == span.counts }
  }
}

// The frames that used any pixels.
pub spec fn measured_frames(spans: [Span]) -> [Int] {
  spans.flat_map(
    span => range_list(span.start, if span.counts.used > 0 { span.end } else { span.start })
  )
}

// Whether each sample was worked out from the region's sums in its own frame.
spec fn is_from(series: Series, blocks: [Block], region: Size) -> Bool {
  every at, frame in series.frames {
    every block in blocks {
      block.gives(region, frame, series.ratios[at], series.uncertainties[at])
    }
  }
}

spec fn Block.gives(self, region: Size, frame: Int, ratio: F64, uncertainty: F64) -> Bool {
  if frame < @frames.start or frame >= @frames.end { return true }
  sums = @sums.get(region) else return false
  lane = frame - @frames.start
  factor = @factors[lane]
  identical(ratio, sums.signal[lane] * factor / sums.reference[lane])
    and identical(
      uncertainty,
      (sums.variance[lane] * (factor * factor)).sqrt() / sums.reference[lane],
    )
}

// One region's points, in each of the first frames.
pub type Points {
  pub readonly frame_count: Size,
  pub readonly spans: List<Span>,
  pub readonly series: Series,  // The points that used any pixels.
}
  claim cover(@spans, @frame_count)
  // A point has a ratio exactly when it used a pixel.
  claim @series.frames.map(frame => Int(frame)) == measured_frames(@spans)

pub fn Points.of(blocks: [Block], region: Size, kept: KeptFrames) -> Points {
  require are_in_order(blocks), (blocks.last()?.frames.end else 0) <= kept.frame_count()

  claim states(result.spans, as_kept(counts_of(blocks, region), kept))
  claim is_from(result.series, blocks, region)

  // Nothing that's worked out from a trace can have a skipped frame's ratio.
  claim every frame in result.series.frames { kept.has(frame) }

  frame_count = blocks.last()?.frames.end else 0
  spans = blank_skipped(spans_of(blocks, region), kept, proof_only(counts_of(blocks, region)))
  series = measured_part(every_frame(blocks, region, frame_count), spans)
  proof measured_frames_used_pixels(spans)
  prove every span in spans {
    every frame in span.start..span.end { span.counts.used == 0 or kept.has(frame) }
  }

  Points { frame_count, spans, series }
}

proof fn measured_frames_used_pixels(spans: [Span]) {
  claim every frame in measured_frames(spans) {
    any span in spans { span.counts.used > 0 and span.start <= frame < span.end }
  }

  if spans.size > 0 { measured_frames_used_pixels(spans[..spans.size - 1]) }
}

spec fn has_every_frame(series: Series) -> Bool {
  every at, frame in series.frames { frame == at }
}

spec fn is_part_of(part: Series, all: Series) -> Bool {
  every at, frame in part.frames {
    frame < all.frames.size
      and identical(part.ratios[at], all.ratios[frame])
      and identical(part.uncertainties[at], all.uncertainties[frame])
  }
}

fn measured_part(take all: Series, spans: [Span]) -> Series {
  proved require cover(spans, all.size()) and has_every_frame(all)
  claim result.frames.map(frame => Int(frame)) == measured_frames(spans)
  claim is_part_of(result, old all)

  if spans.all(span => span.counts.used > 0) {
    proof none_is_left_out(spans, all.size())
    return all
  }

  var part = Series {}
  for at, span in spans {
    invariant part.frames.map(frame => Int(frame)) == measured_frames(spans[..at])

    if span.counts.used > 0 { part.extend(all, span.start, span.end) }
  }

  part
}

proof fn none_is_left_out(spans: [Span], frame_count: Int) {
  require cover(spans, frame_count), every span in spans { span.counts.used > 0 }

  claim measured_frames(spans) == range_list(0, frame_count)

  prove every at in 0..spans.size {
    measured_frames(spans[..at + 1]) == range_list(0, spans[at].end)
  }
}

pub proof fn Points.are_in_order(self) {
  claim @series.is_in_order()

  measured_frames_rise(@spans, @frame_count)
}

proof fn measured_frames_rise(spans: [Span], frame_count: Int) {
  require cover(spans, frame_count)

  spec frames = measured_frames(spans)
  claim every early in 0..frames.size {
    frames[early] + frames.size - early <= frame_count
      and every late in early..frames.size { frames[late] - frames[early] >= late - early }
  }

  if spans.last() is some(last) { measured_frames_rise(spans[..spans.size - 1], last.start) }
}

pub fn Points.kept_count(self) -> Int {
  @spans.sum(span => if span.is_skipped() { 0 } else { span.end - span.start })
}

pub fn Points.into_series(take self) -> Series { @series }

fn spans_of(blocks: [Block], region: Size) -> List<Span> {
  proved require are_in_order(blocks)
  claim states(result, counts_of(blocks, region))
  claim cover(result, blocks.last()?.frames.end else 0)

  var spans = List<Span>()
  for done, block in blocks {
    invariant states(spans, counts_of(blocks[..done], region))
    invariant counts_of(blocks[..done], region).size
      == if done == 0 { 0 } else { blocks[done - 1].frames.end }

    area = block.regions[region].area
    spec before = counts_of(blocks[..done], region)
    spec own = block.counts[region]
    Frames { start, end } = block.frames
    var at: Int = block.count_starts.get(region) else {
      add_span(
        edit spans,
        Span { start, end, counts: Counts { used: area } },
        proof_only(before + own),
      )
      continue
    }

    for lane in 0..end - start {
      // `at` is where this lane's counts start.
      invariant packed_counts.has_at(block.count_bytes, at, own[lane..])

      counts = packed_counts.next(block.count_bytes, edit at, proof_only(own[lane..]))
      add_span(
        edit spans,
        Span { start: start + lane, end: start + lane + 1, counts },
        proof_only(before + own[..lane + 1]),
      )
    }
  }

  spans
}

fn blank_skipped(
  take spans: List<Span>,
  kept: KeptFrames,
  all: ProofOnly<List<Counts>>,
) -> List<Span> {
  proved require states(spans, all) and all.size <= kept.frame_count()
  claim states(result, as_kept(all, kept))

  if kept.skipped_count() == 0 { return spans }
  var blanked = List<Span>()
  for span in spans {
    for frame in span.start..span.end {
      counts = if kept.has(frame) { span.counts } else { Counts {} }
      add_span(
        edit blanked,
        Span { start: frame, end: frame + 1, counts },
        proof_only(as_kept(all, kept)[..frame + 1]),
      )
    }
  }

  blanked
}

// `so_far` has each frame's counts, up to the end of the span.
inline fn add_span(edit spans: List<Span>, span: Span, so_far: ProofOnly<List<Counts>>) {
  proved require span.start < span.end
    and span.end == so_far.size
    and states(spans, so_far[..span.start])
  proved require every frame in span.start..span.end { so_far[frame] == span.counts }
  claim states(spans, so_far)

  if edit spans.last() is some(last) and last.counts == span.counts {
    last.end = span.end
  } else {
    spans.push(span)
  }
}

// A region's sums are far apart in memory, so they're asked for this many blocks before they're
// used.
const blocks_ahead = 4

// A frame that used no pixels gets NaNs.
simd fn every_frame(blocks: [Block], region: Size, frame_count: Size) -> Series {
  proved require are_in_order(blocks) and frame_count == (blocks.last()?.frames.end else 0)
  claim result.size() == frame_count and has_every_frame(result)
  claim is_from(result, blocks, region)

  simd512.enable()
  var ratios = List.filled(frame_count + lanes, 0.0)
  var uncertainties = List.filled(frame_count + lanes, 0.0)
  for at, block in blocks {
    invariant every earlier in blocks[..at] { earlier.frames.end <= blocks[at - 1].frames.end }

    // No block's spare lanes spoil an earlier block's frames.
    invariant every earlier in blocks[..at] {
      every frame in 0..frame_count {
        earlier.gives(region, frame, ratios[frame], uncertainties[frame])
      }
    }

    if blocks.get(at + blocks_ahead) is some(later) { later.sums.prefetch(region) }
    sums = block.sums[region]
    var ratio = [0.0; lanes], uncertainty = [0.0; lanes]
    for k in 0..lanes {
      factor = block.factors[k]
      ratio[k] = sums.signal[k] * factor / sums.reference[k]
      uncertainty[k] = (sums.variance[k] * (factor * factor)).sqrt() / sums.reference[k]
    }

    // Any spare lanes are written over by the next block, or cut off.
    start = block.frames.start
    ratios[start..start + lanes].copy_from(ratio)
    uncertainties[start..start + lanes].copy_from(uncertainty)
  }

  ratios.truncate(frame_count)
  uncertainties.truncate(frame_count)
  Series { frames: List.filled_by(frame_count, frame => Size(frame)), ratios, uncertainties }
}
