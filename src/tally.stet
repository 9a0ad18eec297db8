// Adds up a region's pixels in several frames at once, with a frame in each lane of a vector. So
// no lane is wasted on a small region's edges, and each sum is added up in the pixels' own order.
import cpu/simd
import cpu/simd512
import ./bands { Position, band_pixels }
import ./ratios { BandCalibration, Optics, RawPixel, Verdict }

pub const lanes = 16

pub type Lane = Size where it < lanes

// The spare bytes keep the lanes from competing for one set of the cache.
const lane_bytes = 2 * band_pixels + 64

// A pixel's steps each wait for the last. So a batch of pixels takes one step at a time, in short
// loops whose passes the processor can overlap. That's twice as fast as one long loop.
const batch_pixels = 16

// The pixels of each kind are counted in one byte, for up to this many at a time. The faded ones
// need no byte, as they're the rest.
const counted_pixels = 240

// One band of one color in each lane's frame, at two little-endian bytes a count.
pub type Words { bytes: List<u8> } where bytes.size == lanes * lane_bytes

pub fn Words.new() -> Words { Words { bytes: List.filled(lanes * lane_bytes, u8(0)) } }

pub fn Words.lane(self, lane: Size) -> edit [u8] { @bytes.chunk(lane, lane_bytes) }

// Each lane's count at `at`, with the next pixel's in the upper half.
inline fn Words.pairs(self, at: Position) -> [u32; lanes] {
  var places = [u32(0); lanes], pairs = [u32(0); lanes]
  for k in 0..lanes { places[k] = u32(k * lane_bytes) + 2 * u32(at) }
  for k in 0..lanes { pairs[k] = @bytes.load_le32(Int(places[k])) }
  pairs
}

// One band of each lane's pair of frames.
pub data RawBands { signal: Words, reference: Words, unfading: [F32; lanes] }

pub fn RawBands.new() -> RawBands {
  RawBands { signal: Words.new(), reference: Words.new(), unfading: [F32(1); lanes] }
}

// Each ratio is weighted by its reference, so a region's ratio is its total signal over its total
// reference. A plain mean of ratios is biased upward by dim pixels, and more so as they fade.
pub data Sums {
  reference: [F64; lanes] = [0.0; lanes],
  signal: [F64; lanes] = [0.0; lanes],
  variance: [F64; lanes] = [0.0; lanes],
}

// How many pixels were used, and how many were left out for each reason.
pub data Counts {
  used: Size = 0,
  saturated: Size = 0,
  too_dim: Size = 0,
  uncalibrated: Size = 0,
  faded: Size = 0,
}

pub spec fn Counts.total(self) -> Int { @used + @saturated + @too_dim + @uncalibrated + @faded }

pub spec fn Counts.of(self, verdict: Verdict) -> Int {
  match verdict {
    :usable => @used
    :saturated => @saturated
    :too_dim => @too_dim
    :uncalibrated => @uncalibrated
    :faded => @faded
  }
}

// Most pixels are usable in every frame, and those are counted once for all the lanes.
pub type Tally {
  pub readonly sums: Sums = Sums {},
  used_by_all: Size = 0,
  others: List<Counts> = [],  // Each lane's counts of any other pixels.
}

pub fn Tally.is_whole(self, area: Int) -> Bool { @used_by_all == area and @others.is_empty() }

pub spec fn Tally.count(self, lane: Size, verdict: Verdict) -> Int {
  (@others.get(lane) else Counts {}).of(verdict) + if verdict is :usable { @used_by_all } else { 0 }
}

pub spec fn Tally.total(self, lane: Size) -> Int {
  @count(lane, :usable)
    + @count(lane, :saturated)
    + @count(lane, :too_dim)
    + @count(lane, :uncalibrated)
    + @count(lane, :faded)
}

pub fn Tally.counts(self, lane: Size) -> Counts {
  claim every verdict: Verdict { result.of(verdict) == @count(lane, verdict) }

  others = @others.get(lane) else Counts {}
  Counts { ..others, used: others.used + @used_by_all }
}

// Whether these are the counts of its first lanes.
pub spec fn Tally.starts_with(self, all: [Counts]) -> Bool {
  every lane, counts in all {
    lane < lanes and every verdict: Verdict { counts.of(verdict) == @count(lane, verdict) }
  }
}

pub fn Tally.new() -> Tally { Tally {} }

// This is the only way for a pixel to reach a trace. `left_out` has an item for each of the band's.
pub fn Tally.add(
  edit self,
  pixels: [Position],
  raw: RawBands,
  calibration: BandCalibration,
  optics: Optics,
  left_out: [Bool],
  edit batch: Batch,
) {
  spec view = View { raw, calibration, optics, left_out }
  claim view.adds(old self, pixels, self)
  claim every k in 0..lanes { @total(k) == (old self).total(k) + pixels.size }

  for start in 0..pixels.size by counted_pixels {
    invariant every k in 0..lanes {
      every verdict: Verdict {
        @count(k, verdict) == (old self).count(k, verdict) + view.count(k, verdict, pixels[..start])
      }
    }

    few = pixels[start..min(start + counted_pixels, pixels.size)]
    proof view.adds_in_parts(old @sums, pixels, start, @sums, few, few.size)
    kinds = @sums.add(few, raw, calibration, optics, left_out, edit batch)
    prove every k in 0..lanes {
      every verdict: Verdict {
        unpacked(kinds[k], few.size, verdict) == view.count(k, verdict, few)
      }
    } by {
      view.unpacks(k, few, kinds[k])
    }

    @add_kinds(kinds, few.size)
  }

  prove every k in 0..lanes { view.total(k, pixels) == pixels.size }
}

inline fn Tally.add_kinds(edit self, kinds: [u32; lanes], size: Size) {
  require size <= counted_pixels

  claim every k in 0..lanes {
    every verdict: Verdict {
      @count(k, verdict) == (old self).count(k, verdict) + unpacked(kinds[k], size, verdict)
    }
  }

  if kinds == [u32(size); lanes] {
    @used_by_all += size
    return
  }

  @others.grow_to(lanes, Counts {})
  for k, edit counts in @others {
    [used, too_dim, uncalibrated, saturated] = kinds[k].le_bytes()
    counts.used += used
    counts.too_dim += too_dim
    counts.uncalibrated += uncalibrated
    counts.saturated += saturated
    counts.faded += size - used - too_dim - uncalibrated - saturated
  }
}

// Returns each lane's counts of the kinds of pixel other than faded, in a byte each.
simd fn Sums.add(
  edit self,
  pixels: [Position],
  raw: RawBands,
  calibration: BandCalibration,
  optics: Optics,
  left_out: [Bool],
  edit batch: Batch,
) -> [u32; lanes] {
  require pixels.size <= counted_pixels

  spec view = View { raw, calibration, optics, left_out }
  claim every k in 0..lanes { result[k] == view.packed(k, pixels) % (1 << 32) }
  claim every k in 0..lanes {
    identical(@of(k), view.added(old self, k, pixels, pixels.size))
  }

  simd512.enable()
  simd.enable_gathers()
  var kinds = [u32(0); lanes]
  for start in 0..pixels.size by batch_pixels {
    invariant every k in 0..lanes { kinds[k] == view.packed(k, pixels[..start]) % (1 << 32) }
    invariant every k in 0..lanes { identical(@of(k), view.added(old self, k, pixels, start)) }

    few = pixels[start..min(start + batch_pixels, pixels.size)]
    batch.gather(few, raw)
    batch.measure(few, raw, calibration, optics, left_out, edit kinds)
    proof view.adds_in_batches(old self, pixels, start, batch, few.size)
    @add_batch(batch, few.size)
  }

  kinds
}

type Row = [F32; lanes]
const zeros = [[F32(0); lanes]; batch_pixels + 1]

// Room for the steps to work in, with a row for each pixel and one to spare.
pub type Batch {
  signal_counts: [Row; batch_pixels + 1] = zeros,
  reference_counts: [Row; batch_pixels + 1] = zeros,
  weights: [Row; batch_pixels + 1] = zeros,
  ratios: [Row; batch_pixels + 1] = zeros,
  uncertainties: [Row; batch_pixels + 1] = zeros,
}

pub fn Batch.new() -> Batch { Batch {} }

inline fn Batch.gather(edit self, pixels: [Position], raw: RawBands) {
  require pixels.size <= batch_pixels

  claim @holds(pixels, pixels.size, raw)

  var at: Size = 0
  while at < pixels.size {
    invariant at <= pixels.size, @holds(pixels, at, raw)

    (signal, reference) = (raw.signal.pairs(pixels[at]), raw.reference.pairs(pixels[at]))
    for k in 0..lanes { @signal_counts[at][k] = F32(signal[k] & 0xffff) }
    for k in 0..lanes { @signal_counts[at + 1][k] = F32(signal[k] >> 16) }
    for k in 0..lanes { @reference_counts[at][k] = F32(reference[k] & 0xffff) }
    for k in 0..lanes { @reference_counts[at + 1][k] = F32(reference[k] >> 16) }

    // The second row is written over, unless the pair's second pixel is the one that's wanted next.
    at += 1 + Int(pixels[min(at + 1, pixels.size - 1)] == pixels[at] + 1)
  }
}

// A pixel that isn't used gets zeros.
inline fn Batch.measure(
  edit self,
  pixels: [Position],
  raw: RawBands,
  calibration: BandCalibration,
  optics: Optics,
  left_out: [Bool],
  edit kinds: [u32; lanes],
) {
  require pixels.size <= batch_pixels
  proved require @holds(pixels, pixels.size, raw)

  spec view = View { raw, calibration, optics, left_out }
  claim every k in 0..lanes {
    kinds[k] == ((old kinds)[k] + view.packed(k, pixels)) % (1 << 32)
  }

  claim every at in 0..pixels.size {
    every k in 0..lanes { identical(@share(k, at), view.share(k, pixels[at])) }
  }

  for at, position in pixels {
    unlit = calibration.pixel(position, 0.0, 0.0)
    lighting = [unlit.lighting; lanes]
    is_kept = not left_out[position]
    var signal = [F32(0); lanes], reference = [F32(0); lanes]
    for k in 0..lanes { signal[k] = @signal_counts[at][k] }
    for k in 0..lanes { reference[k] = @reference_counts[at][k] }
    var weights = [F32(0); lanes], ratios = [F32(0); lanes], uncertainties = [F32(0); lanes]
    for k in 0..lanes {
      pixel = RawPixel {
        ..unlit,
        signal: signal[k],
        reference: reference[k],
        lighting: lighting[k],
      }.measure(optics, raw.unfading[k])

      is_used = pixel.is_usable() & is_kept
      weights[k] = if is_used { pixel.reference } else { 0.0 }
      ratios[k] = if is_used { pixel.ratio } else { 0.0 }
      uncertainties[k] = if is_used { pixel.uncertainty } else { 0.0 }
      kinds[k] = kinds[k] +% pixel.choose(
        saturated: 1 << 24,
        uncalibrated: 1 << 16,
        too_dim: 1 << 8,
        usable: u32(Int(is_kept)),
      )
    }

    @weights[at] = weights
    @ratios[at] = ratios
    @uncertainties[at] = uncertainties
  }
}

inline fn Sums.add_batch(edit self, batch: Batch, size: Size) {
  require size <= batch_pixels

  claim every k in 0..lanes { identical(@of(k), batch.added((old self).of(k), k, size)) }

  var reference = @reference, signal = @signal, variance = @variance
  for at in 0..size {
    in_halves(k => {
      weight = F64(batch.weights[at][k])
      deviation = weight * F64(batch.uncertainties[at][k])
      reference[k] += weight
      signal[k] = weight.mul_add(F64(batch.ratios[at][k]), signal[k])
      variance[k] += deviation * deviation
    })
  }

  @reference = reference
  @signal = signal
  @variance = variance
}

// A vector holds half as many doubles, and one loop over both halves isn't vectorized well.
inline fn in_halves(step: fn(Size)) {
  for k in 0..lanes / 2 { step(k) }
  for k in lanes / 2..lanes { step(k) }
}

// The rest is for the claims. It says what adding up means, for one pixel and one frame at a time.

pub data Share { weight: F32 = 0.0, ratio: F32 = 0.0, uncertainty: F32 = 0.0 }
pub data LaneSums { reference: F64, signal: F64, variance: F64 }

pub spec fn Sums.of(self, lane: Lane) -> LaneSums {
  LaneSums { reference: @reference[lane], signal: @signal[lane], variance: @variance[lane] }
}

pub spec fn LaneSums.plus(self, share: Share) -> LaneSums {
  weight = F64(share.weight)
  deviation = weight * F64(share.uncertainty)
  LaneSums {
    reference: @reference + weight,
    signal: weight.mul_add(F64(share.ratio), @signal),
    variance: @variance + deviation * deviation,
  }
}

pub spec fn Words.count(self, lane: Lane, at: Position) -> F32 {
  F32(@bytes.load_le16(lane * lane_bytes + 2 * Int(at)))
}

pub spec data View { raw: RawBands, calibration: BandCalibration, optics: Optics, left_out: [Bool] }

pub spec fn View.pixel(self, lane: Lane, at: Position) -> RawPixel {
  RawPixel {
    signal: @raw.signal.count(lane, at),
    reference: @raw.reference.count(lane, at),
    signal_offset: @calibration.signal_offsets.get(at) else 0.0,
    reference_offset: @calibration.reference_offsets.get(at) else 0.0,
    lighting: @calibration.lighting.get(at) else 0.0,
  }
}

spec fn View.verdict(self, lane: Lane, at: Position) -> Verdict {
  ratios.verdict_on(@pixel(lane, at), @optics, @left_out.get(at) == true)
}

pub spec fn View.count(self, lane: Lane, verdict: Verdict, pixels: [Position]) -> Int {
  pixels.count(at => @verdict(lane, at) == verdict)
}

spec fn View.total(self, lane: Lane, pixels: [Position]) -> Int {
  @count(lane, :usable, pixels)
    + @count(lane, :saturated, pixels)
    + @count(lane, :too_dim, pixels)
    + @count(lane, :uncalibrated, pixels)
    + @count(lane, :faded, pixels)
}

// What one pixel adds to a number that has a byte for each kind.
spec fn unit(verdict: Verdict) -> Int {
  match verdict {
    :usable => 1
    :too_dim => 1 << 8
    :uncalibrated => 1 << 16
    :saturated => 1 << 24
    :faded => 0
  }
}

spec fn View.packed(self, lane: Lane, pixels: [Position]) -> Int {
  pixels.sum(at => unit(@verdict(lane, at)))
}

spec fn unpacked(kinds: Int, size: Int, verdict: Verdict) -> Int {
  match verdict {
    :usable => kinds % 256
    :too_dim => kinds / (1 << 8) % 256
    :uncalibrated => kinds / (1 << 16) % 256
    :saturated => kinds / (1 << 24)
    :faded =>
      size - kinds % 256 - kinds / (1 << 8) % 256 - kinds / (1 << 16) % 256 - kinds / (1 << 24)
  }
}

proof fn View.counts_each_once(self, lane: Lane, pixels: [Position]) {
  claim @total(lane, pixels) == pixels.size
  claim @packed(lane, pixels)
    == @count(lane, :usable, pixels)
      + unit(:too_dim) * @count(lane, :too_dim, pixels)
      + unit(:uncalibrated) * @count(lane, :uncalibrated, pixels)
      + unit(:saturated) * @count(lane, :saturated, pixels)

  if pixels.size > 0 { @counts_each_once(lane, pixels[..pixels.size - 1]) }
}

// No byte carries into the next.
proof fn View.unpacks(self, lane: Lane, pixels: [Position], kinds: u32) {
  require pixels.size <= counted_pixels, kinds == @packed(lane, pixels) % (1 << 32)

  claim every verdict: Verdict {
    unpacked(kinds, pixels.size, verdict) == @count(lane, verdict, pixels)
  }

  @counts_each_once(lane, pixels)
}

// A pixel that's left out, or isn't usable, adds nothing.
pub spec fn share_of(raw: RawPixel, optics: Optics, is_left_out: Bool, unfading: F32) -> Share {
  if is_left_out or not ratios.is_trusted(raw, optics) { return Share {} }
  pixel = raw.measure(optics, unfading)
  Share { weight: pixel.reference, ratio: pixel.ratio, uncertainty: pixel.uncertainty }
}

spec fn View.share(self, lane: Lane, at: Position) -> Share {
  share_of(@pixel(lane, at), @optics, @left_out.get(at) == true, @raw.unfading[lane])
}

// What a lane's sums become when the first `size` pixels are added.
pub spec fn View.added(self, sums: Sums, lane: Lane, pixels: [Position], size: Int) -> LaneSums {
  if size <= 0 or size > pixels.size { return sums.of(lane) }
  @added(sums, lane, pixels, size - 1).plus(@share(lane, pixels[size - 1]))
}

// Whether `after` has these pixels more than `before`, in each lane: every one of them in the count
// for its verdict, and just the usable ones in the sums.
pub spec fn View.adds(self, before: Tally, pixels: [Position], after: Tally) -> Bool {
  every k in 0..lanes {
    identical(after.sums.of(k), @added(before.sums, k, pixels, pixels.size))
      and every verdict: Verdict {
        after.count(k, verdict) == before.count(k, verdict) + @count(k, verdict, pixels)
      }
  }
}

pub proof fn View.adds_in_turn(
  self,
  first: Tally,
  some_pixels: [Position],
  second: Tally,
  more: [Position],
  third: Tally,
) {
  require @adds(first, some_pixels, second), @adds(second, more, third)

  claim @adds(first, some_pixels + more, third)

  @adds_in_parts(first.sums, some_pixels + more, 0, first.sums, some_pixels, some_pixels.size)
  @adds_in_parts(first.sums, some_pixels + more, some_pixels.size, second.sums, more, more.size)
}

// Whether the first `size` rows have the counts of those pixels.
spec fn Batch.holds(self, pixels: [Position], size: Int, raw: RawBands) -> Bool {
  every at in 0..size {
    every k in 0..lanes {
      identical(@signal_counts[at][k], raw.signal.count(k, pixels[at]))
        and identical(@reference_counts[at][k], raw.reference.count(k, pixels[at]))
    }
  }
}

spec fn Batch.share(self, lane: Lane, at: Int) -> Share {
  if at < 0 or at >= batch_pixels { return Share {} }
  Share {
    weight: @weights[at][lane],
    ratio: @ratios[at][lane],
    uncertainty: @uncertainties[at][lane],
  }
}

spec fn Batch.added(self, sums: LaneSums, lane: Lane, size: Int) -> LaneSums {
  if size <= 0 { sums } else { @added(sums, lane, size - 1).plus(@share(lane, size - 1)) }
}

proof fn View.adds_in_batches(
  self,
  sums: Sums,
  pixels: [Position],
  start: Size,
  batch: Batch,
  size: Size,
) {
  require start + size <= pixels.size
  require every at in 0..size {
    every k in 0..lanes { identical(batch.share(k, at), @share(k, pixels[start + at])) }
  }

  claim every k in 0..lanes {
    identical(
      batch.added(@added(sums, k, pixels, start), k, size),
      @added(sums, k, pixels, start + size),
    )
  }

  if size > 0 { @adds_in_batches(sums, pixels, start, batch, size - 1) }
}

pub proof fn View.adds_in_parts(
  self,
  sums: Sums,
  pixels: [Position],
  start: Int,
  so_far: Sums,
  part: [Position],
  size: Int,
) {
  require start >= 0, size >= 0, start + size <= pixels.size, size <= part.size
  require every at in 0..size { part[at] == pixels[start + at] }
  require every k in 0..lanes { identical(so_far.of(k), @added(sums, k, pixels, start)) }

  claim every k in 0..lanes {
    identical(@added(so_far, k, part, size), @added(sums, k, pixels, start + size))
  }

  if size > 0 { @adds_in_parts(sums, pixels, start, so_far, part, size - 1) }
}
