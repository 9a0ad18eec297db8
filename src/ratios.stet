// Turns one pixel's camera counts into a ratio and its uncertainty, for the vector loops to inline.
//
// It undoes this model of the microscope, where s and r are the counts due to each marker:
//
//   signal count    = signal offset    + s + leak_into_signal    * r
//   reference count = reference offset + r + leak_into_reference * s
//
// The ratio is s / r, corrected for uneven lighting and for fading.
part precision

import masks

// Offsets are multiples of 1/256 count. A 16-bit count less an offset then fits the 24 bits of an
// F32 exactly, which keeps a ratio accurate even where leakage is nearly all of a pixel's light.
pub fn round_offset(counts: F64) -> F32 { F32((counts * 256.0).round() / 256.0) }

// How the camera sees one color.
pub data Channel {
  saturation: u16,  // A count of this or more is saturated.
  leakage: F32,  // The counts that land here for each count of the other marker in its own channel.
  counts_per_electron: F32,
  dark_variance: F32,  // The variance of an unlit pixel less its offset, in counts squared.
}

// What's the same for every pixel of a recording.
pub data Optics { signal: Channel, reference: Channel, min_reference: F32 }

// Shot noise grows with the light, and read noise doesn't.
inline fn Channel.variance(self, light: F32) -> F32 {
  (if light > 0.0 { light } else { 0.0 }).mul_add(@counts_per_electron, @dark_variance)
}

// The multiply and add have to stay fused: with one rounding, cancellation loses no digits.
inline fn Channel.less_leakage(self, light: F32, other_light: F32) -> F32 {
  other_light.mul_add(-@leakage, light)
}

// Subtracting leakage also takes away some of a marker's own light. This factor restores it.
inline fn Optics.unmixing_gain(self) -> F32 {
  1.0 / @signal.leakage.mul_add(-@reference.leakage, 1.0)
}

// One standard deviation of the counts found for the reference marker, in a pixel with these.
pub inline fn Optics.reference_noise(self, signal: F32, reference: F32) -> F32 {
  leakage = @reference.leakage
  variance = @reference.variance(reference + leakage * signal)
    + leakage * leakage * @signal.variance(signal + @signal.leakage * reference)
  variance.sqrt() * @unmixing_gain()
}

// One pixel of a pair of frames, beside its calibration.
pub data RawPixel {
  signal: F32,
  reference: F32,
  signal_offset: F32,
  reference_offset: F32,
  lighting: F32,  // What to multiply its ratio by, or 0 if that couldn't be measured.
}

// Its numbers mean nothing unless it's usable.
pub data Pixel {
  is_saturated: Bool,
  is_calibrated: Bool,
  is_bright: Bool,
  ratio: F32,
  uncertainty: F32,  // One standard deviation of the ratio.
  reference: F32,    // The counts due to the reference marker.
}

pub inline fn Pixel.is_usable(self) -> Bool { (not @is_saturated) & @is_calibrated & @is_bright }

// A pixel with several faults counts as having the first of them. In a vector loop, choosing like
// this is much faster than making a variant and matching on it.
pub inline fn Pixel.choose(
  self,
  saturated: u32,
  uncalibrated: u32,
  too_dim: u32,
  usable: u32,
) -> u32 {
  if @is_saturated {
    saturated
  } else if not @is_calibrated {
    uncalibrated
  } else if @is_bright {
    usable
  } else {
    too_dim
  }
}

pub spec fn is_saturated(raw: RawPixel, optics: Optics) -> Bool {
  raw.signal >= F32(optics.signal.saturation) or raw.reference >= F32(optics.reference.saturation)
}

// This solves the model for r by itself, so that a slip in the kernel's helpers can't change it.
pub spec fn is_bright_enough(raw: RawPixel, optics: Optics) -> Bool {
  (into_signal, into_reference) = (optics.signal.leakage, optics.reference.leakage)
  signal = raw.signal - raw.signal_offset
  reference = raw.reference - raw.reference_offset
  determinant = into_signal.mul_add(-into_reference, 1.0)
  unmixed = signal.mul_add(-into_reference, reference) * (1.0 / determinant)
  reference >= optics.min_reference and unmixed >= optics.min_reference
}

pub spec fn is_trusted(raw: RawPixel, optics: Optics) -> Bool {
  not is_saturated(raw, optics) and is_bright_enough(raw, optics) and raw.lighting != 0.0
}

// A pixel that's left out of its region is `faded` in the frames where it would have been usable.
pub type Verdict = usable | saturated | uncalibrated | too_dim | faded

pub spec fn verdict_on(raw: RawPixel, optics: Optics, is_left_out: Bool) -> Verdict {
  if is_trusted(raw, optics) {
    return if is_left_out { :faded } else { :usable }
  }

  if is_saturated(raw, optics) { return :saturated }
  if raw.lighting == 0.0 { :uncalibrated } else { :too_dim }
}

// This is one lane of the vector loops that call it, so it only chooses values, and never skips
// work. `unfading` is what this frame's ratios are multiplied by to allow for fading. Dimness is
// judged before that and the lighting, as scaling a pixel up adds no light.
pub inline fn RawPixel.measure(self, optics: Optics, unfading: F32) -> Pixel {
  claim result.is_usable() == is_trusted(self, optics)

  // No correction can let in a pixel whose reference the camera itself saw as too dim.
  claim if result.is_usable() { @reference - @reference_offset >= optics.min_reference }

  unmixing_gain = optics.unmixing_gain()
  signal_light = @signal - @signal_offset
  reference_light = @reference - @reference_offset
  signal = optics.signal.less_leakage(signal_light, reference_light)
  reference = optics.reference.less_leakage(reference_light, signal_light)
  inverse = 1.0 / reference
  correction = @lighting * unfading

  // Leakage puts each count's noise on both sides of the division, so the noise is carried
  // through from the two counts, which are independent.
  variance = reference_light * reference_light * optics.signal.variance(signal_light)
    + signal_light * signal_light * optics.reference.variance(reference_light)
  uncertainty = variance.sqrt() * inverse * inverse * correction * (1.0 / unmixing_gain)

  // A signal count below its offset has negative leakage, which would brighten a dark reference.
  brightness = reference * unmixing_gain
  Pixel {
    is_saturated: (@signal >= F32(optics.signal.saturation))
      | (@reference >= F32(optics.reference.saturation)),
    is_calibrated: @lighting != 0.0,
    is_bright: (brightness >= optics.min_reference) & (reference_light >= optics.min_reference),
    ratio: signal * inverse * correction,
    uncertainty,
    reference: brightness,
  }
}

// The calibration of one band.
pub data BandCalibration { signal_offsets: [F32], reference_offsets: [F32], lighting: [F32] }
  where signal_offsets.size == lighting.size, reference_offsets.size == lighting.size

pub inline fn BandCalibration.pixel(self, at: Size, signal: F32, reference: F32) -> RawPixel {
  require at < @lighting.size

  RawPixel {
    signal,
    reference,
    signal_offset: @signal_offsets[at],
    reference_offset: @reference_offsets[at],
    lighting: @lighting[at],
  }
}

// A band is divided into strips of this many pixels. Most are all dark, or have no fault but
// dimness, and that can be told from their counts alone.
pub const strip_pixels = 64

// A reference count under `dim_below` is too dim anywhere in the strip.
pub data Strip { is_calibrated: Bool, dim_below: u16 }

pub spec fn Strip.is_true_of(self, calibration: BandCalibration, at: Int, optics: Optics) -> Bool {
  (not @is_calibrated or calibration.lighting[at] != 0.0) and every count in 0..@dim_below {
    F32(count) - calibration.reference_offsets[at] < optics.min_reference
  }
}

pub spec fn BandCalibration.is_summed_up_by(self, strips: [Strip], optics: Optics) -> Bool {
  strips.size == @lighting.size / strip_pixels and every at in 0..strips.size * strip_pixels {
    strips[at / strip_pixels].is_true_of(self, at, optics)
  }
}

pub fn BandCalibration.strips(self, optics: Optics) -> List<Strip> {
  claim @is_summed_up_by(result, optics)

  List.filled_by(@lighting.size / strip_pixels, at => @strip_from(at * strip_pixels, optics))
}

simd fn BandCalibration.strip_from(self, start: Size, optics: Optics) -> Strip {
  require start + strip_pixels <= @lighting.size, 0.0 <= optics.min_reference <= 65_535.0
  require every at in start..start + strip_pixels { 0.0 <= @reference_offsets[at] <= 65_535.0 }

  claim every at in start..start + strip_pixels { result.is_true_of(self, at, optics) }

  var least_offset = 65_535, is_calibrated = true
  for at in start..start + strip_pixels {
    least_offset = min(least_offset, @reference_offsets[at].to_int_clamped(0, 65_535))
    is_calibrated &= @lighting[at] != 0.0
  }

  least_light = optics.min_reference.to_int_clamped(0, 65_535)
  Strip { is_calibrated, dim_below: u16(min(least_offset + least_light, 65_535)) }
}

// One band of a pair of frames, at two little-endian bytes a count.
pub type RawBand {
  pub readonly signal: [u8],
  pub readonly reference: [u8],
  pub readonly calibration: BandCalibration,
  pub readonly optics: Optics,
  pub readonly strips: [Strip],
}
  where signal.size == 2 * calibration.lighting.size,
    strips.size == calibration.lighting.size / strip_pixels,
    reference.size == signal.size
  // No band can be made, and so none drawn, with strips that aren't true of it.
  claim @calibration.is_summed_up_by(@strips, @optics)

pub inline fn RawBand.new(
  signal: [u8],
  reference: [u8],
  calibration: BandCalibration,
  optics: Optics,
  strips: [Strip],
) -> RawBand {
  proved require calibration.is_summed_up_by(strips, optics)

  RawBand { signal, reference, calibration, optics, strips }
}

pub inline fn RawBand.size(self) -> Size { @calibration.lighting.size }

pub inline fn RawBand.pixel(self, at: Size) -> RawPixel {
  require at < @size()

  @calibration.pixel(at, F32(@signal.load_le16(2 * at)), F32(@reference.load_le16(2 * at)))
}

// A sound strip has no pixel that's saturated or uncalibrated.
pub type StripKind = dark | sound | mixed

pub inline fn RawBand.kind_of(self, strip: Size) -> StripKind {
  require strip < @strips.size

  claim every at in strip * strip_pixels..(strip + 1) * strip_pixels {
    (result is :mixed or (not is_saturated(@pixel(at), @optics) and @pixel(at).lighting != 0.0))
      and (result is not :dark or not is_bright_enough(@pixel(at), @optics))
  }

  start = strip * strip_pixels
  Strip { is_calibrated, dim_below } = @strips[strip]
  saturated = reaching(@signal, start, @optics.signal.saturation)
    | reaching(@reference, start, @optics.reference.saturation)
  if saturated != 0 or not is_calibrated { return :mixed }
  if reaching(@reference, start, dim_below) == 0 { :dark } else { :sound }
}

// Has a bit for each count of a strip that's at least `level`.
inline fn reaching(words: [u8], start: Size, level: u16) -> u64 {
  require 2 * (start + strip_pixels) <= words.size

  claim if result == 0 {
    every at in start..start + strip_pixels { words.load_le16(2 * at) < level }
  }

  masks.bitmask_x64(k => words.load_le16(2 * (start + k)) >= level)
}
