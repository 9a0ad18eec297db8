// Turns dark frames and flat fields into the offsets, noise and lighting that the kernel needs.
import parallel
import cpu/simd512
import ./bands { Band, band_pixels }
import ./experiment { ChannelSettings, Settings }
import ./problem { Problem }
import ./ratios { BandCalibration, Channel, Optics, RawBand, RawPixel, Strip }
import ./statistics

// A pixel with less of the average lighting than this would mostly be corrected by noise.
const min_lighting = 0.05

// Rounding to whole counts adds this much variance, even in the quietest camera.
const rounding_variance = 1.0 / 12.0

// One band's pixels over the frames of a stack.
pub type Average {
  file: Text,
  max_count: u16,  // The most that its file can hold.
  frames: Int = 0,
  has_negatives: Bool = false,
  means: List<F64>,
  squares: List<F32>,  // The sums of the squared deviations from the means.
  peaks: List<F32>,
} where squares.size == means.size, peaks.size == means.size

pub fn Average.new(file: Str, size: Size, max_count: u16) -> Average {
  zeros = List.filled(size, F32(0))
  Average { file, max_count, means: List.filled(size, 0.0), squares: zeros, peaks: zeros }
}

fn Average.problem(self, reason: Str) -> Problem { Problem { file: @file, reason } }

// An 8-bit file clips a pixel long before a deeper camera does.
inline fn Average.saturates(self, at: Size, saturation: u16) -> Bool {
  @peaks[at] >= F32(min(saturation, @max_count))
}

pub fn Average.add(edit self, frame: [F32]) {
  require frame.size == @means.size

  if not frame.all(value => value.abs() <= 65_535.0) {
    fail @problem("it has a pixel outside -65535 to 65535")
  }

  @has_negatives |= frame.any(value => value < 0.0)
  @add_each(at => frame[at])
}

// Adds counts of two little-endian bytes each.
pub simd fn Average.add_words(edit self, words: [u8]) {
  require words.size == 2 * @means.size

  simd512.enable()
  @add_each(at => F32(words.load_le16(2 * at)))
}

// This is Welford's method, so a stack is never in memory whole.
inline fn Average.add_each(edit self, value_at: fn(Size) -> F32) {
  @frames += 1
  count = F64(@frames)
  for at in 0..@means.size {
    value = value_at(at)
    deviation = F64(value) - @means[at]
    mean = @means[at] + divide(deviation, count)
    @means[at] = mean
    @squares[at] += F32(deviation * (F64(value) - mean))
    @peaks[at] = if value > @peaks[at] { value } else { @peaks[at] }
  }
}

// Markstein's correction gives a division's exact answer, from a reciprocal that a loop can reuse.
inline fn divide(value: F64, count: F64) -> F64 {
  reciprocal = 1.0 / count
  rough = value * reciprocal
  rough.mul_add(-count, value).mul_add(reciprocal, rough)
}

// The variance of an unlit pixel less its offset.
fn dark_variance(darks: [Average], settings: ChannelSettings) -> F64 {
  if settings.read_noise is some(noise) { return noise * noise }
  dark = darks[0]
  if dark.frames < 2 {
    fail dark.problem("one dark frame can't show the noise, so add more or set read_noise")
  }

  // A median over the pixels ignores cosmic rays. Sample variances are skewed, so their median is
  // below the true variance, by a factor that Wilson and Hilferty's formula gives.
  freedom = F64(dark.frames - 1)
  squares = statistics.median(whole_frame(darks, 0.0, (band, at) => F64(darks[band].squares[at])))
    else panic("an image has pixels")
  read_variance = squares / freedom / (1.0 - 2.0 / (9.0 * freedom)).powi(3)

  // The offset is a mean of noisy frames, so it adds a little noise of its own.
  max(read_variance, rounding_variance) * (1.0 + 1.0 / F64(dark.frames))
}

// Makes an item for each pixel of each band, on all cores.
inline fn whole_frame<T: Plain>(
  like: [Average],
  zero: T,
  item: pure fn(Size, Size) -> T,
) -> List<T> {
  var frame = List.filled(like.sum(band => band.means.size), zero)
  frame.parallel_chunks(band_pixels, (start, edit part) => {
    for at in 0..part.size { part[at] = item(start / band_pixels, at) }
  })

  frame
}

// Each pixel's light in one color's flat, which is NaN where it saturated.
type Flat { file: Text, is_raw: Bool, light: List<F32> }

fn Flat.problem(self, reason: Str) -> Problem { Problem { file: @file, reason } }

fn Flat.new(darks: [Average], flats: [Average], saturation: u16, is_raw: Bool) -> Flat {
  light = whole_frame(flats, F32(0), (band, at) => {
    (dark, lit) = (darks[band], flats[band])
    if dark.saturates(at, saturation) or (is_raw and lit.saturates(at, saturation)) {
      return F32.nan()
    }

    F32(if is_raw { lit.means[at] - dark.means[at] } else { lit.means[at] })
  })

  if light.all(level => level.is_nan()) {
    fail flats[0].problem("every pixel is saturated, here or in the dark frames")
  }

  Flat { file: flats[0].file, is_raw, light }
}

// Both flats are averaged over the same pixels. Saturation takes the brightest ones, so leaving
// them out of just one average would scale every ratio.
fn Flat.average_beside(self, other: Flat) -> F64 {
  var total = 0.0, magnitude = 0.0, count = 0
  for at, level in @light {
    if level.is_nan() or other.light[at].is_nan() { continue }
    total += F64(level)
    magnitude += F64(level.abs())
    count += 1
  }

  if count == 0 {
    fail @problem("every pixel is saturated, here or in the other color")
  }

  average = total / F64(count)
  if @is_raw and average < 1.0 {
    fail @problem(
      "it's no brighter than the dark frames. If it has no offset, set flats_are_raw to false"
    )
  }

  // With no light, a flat that has had its offset removed is as often below zero as above.
  if not @is_raw and total <= magnitude / 2.0 { fail @problem("it's black") }
  average
}

// What to multiply each pixel's ratio by. It's 0 where either color's lighting can't be measured.
fn relative_lighting(take signal: Flat, reference: Flat) -> List<F32> {
  signal_average = signal.average_beside(reference)
  reference_average = reference.average_beside(signal)
  var lighting = take signal.light
  lighting.parallel_chunks(band_pixels, (start, edit part) => {
    for at, edit level in part {
      signal_level = F64(level) / signal_average
      reference_level = F64(reference.light[start + at]) / reference_average
      is_known = signal_level >= min_lighting and reference_level >= min_lighting
      level = if is_known { F32(reference_level / signal_level) } else { 0.0 }
    }
  })

  lighting
}

fn check_raw(stack: [Average]) {
  if stack.first_where(band => band.has_negatives) is some(band) {
    fail band.problem("it has a negative pixel, so it isn't a camera's raw counts")
  }
}

pub type ChannelCalibration { channel: Channel, offsets: List<F32>, flat: Flat }

pub fn ChannelCalibration.new(
  darks: [Average],
  flats: [Average],
  settings: ChannelSettings,
  flat_is_raw: Bool,
) -> ChannelCalibration {
  require darks.size == flats.size

  check_raw(darks)
  if flat_is_raw { check_raw(flats) }
  ChannelCalibration {
    channel: Channel {
      saturation: settings.saturation,
      leakage: settings.leakage,
      counts_per_electron: F32(1.0 / settings.electrons_per_count),
      dark_variance: F32(dark_variance(darks, settings)),
    },
    offsets: whole_frame(darks, F32(0), (band, at) => ratios.round_offset(darks[band].means[at])),
    flat: Flat.new(darks, flats, settings.saturation, flat_is_raw),
  }
}

// Each list has an item for every pixel of a frame.
type Pixels { signal_offsets: List<F32>, reference_offsets: List<F32>, lighting: List<F32> }
  where signal_offsets.size == lighting.size, reference_offsets.size == lighting.size

inline fn Pixels.of(self, band: Band) -> BandCalibration {
  require band.end <= @lighting.size

  BandCalibration {
    signal_offsets: @signal_offsets[band.start..band.end],
    reference_offsets: @reference_offsets[band.start..band.end],
    lighting: @lighting[band.start..band.end],
  }
}

pub type Calibration {
  pub readonly optics: Optics,
  pixels: Pixels,
  strips: List<List<Strip>>,  // By band.
}
  claim @strips.size == @pixels.lighting.size.ceil_div(band_pixels)
  claim every at, strips in @strips {
    @pixels.of(Band.nth(at, @pixels.lighting.size)).is_summed_up_by(strips, @optics)
  }

pub fn Calibration.new(
  take signal: ChannelCalibration,
  take reference: ChannelCalibration,
  settings: Settings,
) -> Calibration {
  lighting = relative_lighting(take signal.flat, reference.flat)
  optics = Optics {
    signal: signal.channel,
    reference: reference.channel,
    min_reference: settings.min_reference,
  }

  pixels = Pixels { signal_offsets: signal.offsets, reference_offsets: reference.offsets, lighting }
  strips =
    parallel.map(bands.covering(pixels.lighting.size), band => pixels.of(band).strips(optics))
  Calibration { optics, pixels, strips }
}

// Two counts, beside the calibration of this place in the frame.
pub spec fn Calibration.pixel(self, at: Int, signal: u16, reference: u16) -> RawPixel {
  RawPixel {
    signal: F32(signal),
    reference: F32(reference),
    signal_offset: @pixels.signal_offsets.get(at) else 0.0,
    reference_offset: @pixels.reference_offsets.get(at) else 0.0,
    lighting: @pixels.lighting.get(at) else 0.0,
  }
}

// Whether each pixel of `part` has the offsets and lighting of its own place in the frame.
pub spec fn Calibration.has_at(self, band: Band, part: BandCalibration) -> Bool {
  band.end <= @pixels.lighting.size
    and part.lighting.size == band.size()
    and every at in 0..band.size() {
      identical(part.signal_offsets[at], @pixels.signal_offsets[band.start + at])
        and identical(part.reference_offsets[at], @pixels.reference_offsets[band.start + at])
        and identical(part.lighting[at], @pixels.lighting[band.start + at])
    }
}

pub fn Calibration.of(self, band: Band) -> BandCalibration {
  claim @has_at(band, result)

  @pixels.of(band)
}

// Sets a band's counts, which start each buffer, beside their calibration.
pub fn Calibration.beside(self, band: Band, signal: [u8], reference: [u8]) -> RawBand {
  require band.end == min(band.start + band_pixels, @pixels.lighting.size)

  claim @has_at(band, result.calibration) and identical(result.optics, @optics)
  claim result.signal == signal[..2 * band.size()]
    and result.reference == reference[..2 * band.size()]

  size = 2 * band.size()
  RawBand.new(
    signal[..size],
    reference[..size],
    @of(band),
    @optics,
    @strips[band.start / band_pixels],
  )
}
