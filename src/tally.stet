// Adds up a region's pixels in several frames at once, with a frame in each lane of a vector. So
// no lane is wasted on a small region's edges, and each sum is added up in the pixels' own order.
import cpu/simd
import cpu/simd512
import ./bands { Position, band_pixels }
import ./ratios { BandCalibration, Optics, RawPixel }

pub const lanes = 16

// The spare bytes keep the lanes from competing for one set of the cache.
const lane_bytes = 2 * band_pixels + 64

// A pixel's steps each wait for the last. So a batch of pixels takes one step at a time, in short
// loops whose passes the processor can overlap. That's twice as fast as one long loop.
const batch_pixels = 16

// The pixels of each kind are counted in one byte, for up to this many at a time.
const counted_pixels = 240

// One band of one color in each lane's frame, at two little-endian bytes a count.
pub type Words { bytes: List<u8> } where bytes.size == lanes * lane_bytes

pub fn Words.new() -> Words { Words { bytes: List.filled(lanes * lane_bytes, u8(0)) } }

pub fn Words.lane(self, lane: Size) -> edit [u8] { @bytes.chunk(lane, lane_bytes) }

// Each lane's count at `at`, with the next pixel's in the upper half.
inline fn Words.pairs(self, at: Position) -> [u32; lanes] {
  var places = [u32(0); lanes], pairs = [u32(0); lanes]
  for k in 0..lanes { places[k] = u32(k * lane_bytes) + 2 * u32(at) }
  for k in 0..lanes { pairs[k] = @bytes.load_le32(Int(places[k])) }
  pairs
}

// One band of each lane's pair of frames.
pub data RawBands { signal: Words, reference: Words, unfading: [F32; lanes] }

pub fn RawBands.new() -> RawBands {
  RawBands { signal: Words.new(), reference: Words.new(), unfading: [F32(1); lanes] }
}

// Each ratio is weighted by its reference, so a region's ratio is its total signal over its total
// reference. A plain mean of ratios is biased upward by dim pixels, and more so as they fade.
pub data Sums {
  reference: [F64; lanes] = [0.0; lanes],
  signal: [F64; lanes] = [0.0; lanes],
  variance: [F64; lanes] = [0.0; lanes],
}

// How many pixels were used, and how many were left out for each reason.
pub data Counts { used: Size = 0, saturated: Size = 0, too_dim: Size = 0, uncalibrated: Size = 0 }

pub fn Counts.total(self) -> Int { @used + @saturated + @too_dim + @uncalibrated }

// Most pixels are usable in every frame, and those are counted once for all the lanes.
pub type Tally {
  pub readonly sums: Sums = Sums {},
  used_by_all: Size = 0,
  others: List<Counts> = [],  // Each lane's counts of any other pixels.
}

pub fn Tally.is_whole(self, area: Int) -> Bool { @used_by_all == area and @others.is_empty() }

pub fn Tally.counts(self, lane: Size) -> Counts {
  others = @others.get(lane) else Counts {}
  Counts { ..others, used: others.used + @used_by_all }
}

pub fn Tally.new() -> Tally { Tally {} }

// This is the only way for a pixel to reach a trace.
pub fn Tally.add(
  edit self,
  pixels: [Position],
  raw: RawBands,
  calibration: BandCalibration,
  optics: Optics,
  edit batch: Batch,
) {
  for few in pixels.chunks(counted_pixels) {
    kinds = @sums.add(few, raw, calibration, optics, edit batch)
    if kinds == [u32(few.size); lanes] {
      @used_by_all += few.size
      continue
    }

    @others.grow_to(lanes, Counts {})
    for k, edit counts in @others {
      counts.used += kinds[k] & 0xff
      counts.too_dim += (kinds[k] >> 8) & 0xff
      counts.uncalibrated += (kinds[k] >> 16) & 0xff
      counts.saturated += kinds[k] >> 24
    }
  }
}

// Returns each lane's counts of the four kinds of pixel, in a byte each.
simd fn Sums.add(
  edit self,
  pixels: [Position],
  raw: RawBands,
  calibration: BandCalibration,
  optics: Optics,
  edit batch: Batch,
) -> [u32; lanes] {
  require pixels.size <= counted_pixels

  simd512.enable()
  simd.enable_gathers()
  var kinds = [u32(0); lanes]
  for start in 0..pixels.size by batch_pixels {
    few = pixels[start..min(start + batch_pixels, pixels.size)]
    batch.gather(few, raw)
    batch.measure(few, calibration, optics, raw.unfading, edit kinds)
    @add_batch(batch, few.size)
  }

  kinds
}

type Row = [F32; lanes]
const zeros = [[F32(0); lanes]; batch_pixels + 1]

// Room for the steps to work in, with a row for each pixel and one to spare.
pub type Batch {
  signal_counts: [Row; batch_pixels + 1] = zeros,
  reference_counts: [Row; batch_pixels + 1] = zeros,
  weights: [Row; batch_pixels + 1] = zeros,
  ratios: [Row; batch_pixels + 1] = zeros,
  uncertainties: [Row; batch_pixels + 1] = zeros,
}

pub fn Batch.new() -> Batch { Batch {} }

inline fn Batch.gather(edit self, pixels: [Position], raw: RawBands) {
  require pixels.size <= batch_pixels

  var at: Size = 0
  while at < pixels.size {
    (signal, reference) = (raw.signal.pairs(pixels[at]), raw.reference.pairs(pixels[at]))
    for k in 0..lanes { @signal_counts[at][k] = F32(signal[k] & 0xffff) }
    for k in 0..lanes { @signal_counts[at + 1][k] = F32(signal[k] >> 16) }
    for k in 0..lanes { @reference_counts[at][k] = F32(reference[k] & 0xffff) }
    for k in 0..lanes { @reference_counts[at + 1][k] = F32(reference[k] >> 16) }

    // The second row is written over, unless the pair's second pixel is the one that's wanted next.
    at += 1 + Int(pixels[min(at + 1, pixels.size - 1)] == pixels[at] + 1)
  }
}

// A pixel that's left out gets zeros.
inline fn Batch.measure(
  edit self,
  pixels: [Position],
  calibration: BandCalibration,
  optics: Optics,
  unfading: Row,
  edit kinds: [u32; lanes],
) {
  require pixels.size <= batch_pixels

  for at, position in pixels {
    unlit = calibration.pixel(position, 0.0, 0.0)
    lighting = [unlit.lighting; lanes]
    var signal = [F32(0); lanes], reference = [F32(0); lanes]
    for k in 0..lanes { signal[k] = @signal_counts[at][k] }
    for k in 0..lanes { reference[k] = @reference_counts[at][k] }
    var weights = [F32(0); lanes], ratios = [F32(0); lanes], uncertainties = [F32(0); lanes]
    for k in 0..lanes {
      pixel = RawPixel {
        ..unlit,
        signal: signal[k],
        reference: reference[k],
        lighting: lighting[k],
      }.measure(optics, unfading[k])

      weights[k] = if pixel.is_usable() { pixel.reference } else { 0.0 }
      ratios[k] = if pixel.is_usable() { pixel.ratio } else { 0.0 }
      uncertainties[k] = if pixel.is_usable() { pixel.uncertainty } else { 0.0 }
      kinds[k] = kinds[k]
        +% pixel.choose(saturated: 1 << 24, uncalibrated: 1 << 16, too_dim: 1 << 8, usable: 1)
    }

    @weights[at] = weights
    @ratios[at] = ratios
    @uncertainties[at] = uncertainties
  }
}

inline fn Sums.add_batch(edit self, batch: Batch, size: Size) {
  require size <= batch_pixels

  var reference = @reference, signal = @signal, variance = @variance
  for at in 0..size {
    in_halves(k => {
      weight = F64(batch.weights[at][k])
      deviation = weight * F64(batch.uncertainties[at][k])
      reference[k] += weight
      signal[k] = weight.mul_add(F64(batch.ratios[at][k]), signal[k])
      variance[k] += deviation * deviation
    })
  }

  @reference = reference
  @signal = signal
  @variance = variance
}

// A vector holds half as many doubles, and one loop over both halves isn't vectorized well.
inline fn in_halves(step: fn(Size)) {
  for k in 0..lanes / 2 { step(k) }
  for k in lanes / 2..lanes { step(k) }
}
