// The vector kernel, which turns a row of camera counts into ratios and their uncertainties.
//
// It undoes this model of the microscope, where s and r are the counts due to each marker:
//
//   signal count    = signal offset    + s + leak_into_signal    * r
//   reference count = reference offset + r + leak_into_reference * s
//
// The ratio is s / r, corrected for uneven lighting and for fading.

// Whether a pixel can be trusted. If it has several faults, it gets the first of them.
pub type Verdict = usable | saturated | uncalibrated | too_dim

// Offsets are multiples of 1/256 count. A 16-bit count less an offset then fits the 24 bits of an
// F32 exactly, which keeps a ratio accurate even where leakage is nearly all of a pixel's light.
pub fn round_offset(counts: F64) -> F32 { F32((counts * 256.0).round() / 256.0) }

// How the camera sees one color.
pub data Channel {
  saturation: u16,  // A count of this or more is saturated.
  leakage: F32,  // The counts that land here for each count of the other marker in its own channel.
  counts_per_electron: F32,
  dark_variance: F32,  // The variance of an unlit pixel less its offset, in counts squared.
}

// What's the same for every pixel of a recording.
pub data Optics { signal: Channel, reference: Channel, min_reference: F32 }

// One row of a pair of frames, beside the same row of the calibration.
pub data RawRow {
  signal: [u16],
  reference: [u16],
  signal_offsets: [F32],
  reference_offsets: [F32],
  lighting: [F32],  // What to multiply each ratio by, or 0 where that couldn't be measured.
}
  where reference.size == signal.size,
    signal_offsets.size == signal.size,
    reference_offsets.size == signal.size,
    lighting.size == signal.size

// The kernel's results. A pixel's numbers mean nothing unless its verdict is `usable`.
pub data RatioRow {
  verdicts: List<Verdict>,
  ratios: List<F32>,
  uncertainties: List<F32>,  // One standard deviation of each ratio.
  references: List<F32>,     // The counts due to the reference marker.
}
  where ratios.size == verdicts.size,
    uncertainties.size == verdicts.size,
    references.size == verdicts.size

pub fn RatioRow.new(width: Size) -> RatioRow {
  RatioRow {
    verdicts: List.filled(width, Verdict.too_dim),
    ratios: List.filled(width, F32(0)),
    uncertainties: List.filled(width, F32(0)),
    references: List.filled(width, F32(0)),
  }
}

// Shot noise grows with the light, and read noise doesn't.
inline fn Channel.variance(self, light: F32) -> F32 {
  (if light > 0.0 { light } else { 0.0 }).mul_add(@counts_per_electron, @dark_variance)
}

// The multiply and add have to stay fused: with one rounding, cancellation loses no digits.
inline fn Channel.less_leakage(self, light: F32, other_light: F32) -> F32 {
  other_light.mul_add(-@leakage, light)
}

// Subtracting leakage also takes away some of a marker's own light. This factor restores it.
inline fn Optics.unmixing_gain(self) -> F32 {
  1.0 / @signal.leakage.mul_add(-@reference.leakage, 1.0)
}

pub spec fn is_saturated(raw: RawRow, optics: Optics, x: Int) -> Bool {
  raw.signal[x] >= optics.signal.saturation or raw.reference[x] >= optics.reference.saturation
}

pub spec fn is_bright_enough(raw: RawRow, optics: Optics, x: Int) -> Bool {
  signal = F32(raw.signal[x]) - raw.signal_offsets[x]
  reference = F32(raw.reference[x]) - raw.reference_offsets[x]
  unmixed = optics.reference.less_leakage(reference, signal) * optics.unmixing_gain()
  reference >= optics.min_reference and unmixed >= optics.min_reference
}

pub spec fn is_trusted(raw: RawRow, optics: Optics, x: Int) -> Bool {
  not is_saturated(raw, optics, x) and is_bright_enough(raw, optics, x) and raw.lighting[x] != 0.0
}

// Measures every pixel of a row. `unfading` is what this frame's ratios are multiplied by to allow
// for fading. Dimness is judged before that and the lighting, as scaling a pixel up adds no light.
pub simd fn measure(raw: RawRow, optics: Optics, unfading: F32, edit out: RatioRow) {
  require out.verdicts.size == raw.signal.size

  claim out.verdicts.size == raw.signal.size
  claim every x in 0..raw.signal.size { (out.verdicts[x] == :usable) == is_trusted(raw, optics, x) }

  // No correction can let in a pixel whose reference the camera itself saw as too dim.
  claim every x in 0..raw.signal.size {
    if out.verdicts[x] == :usable {
      F32(raw.reference[x]) - raw.reference_offsets[x] >= optics.min_reference
    }
  }

  unmixing_gain = optics.unmixing_gain()
  for x in 0..raw.signal.size {
    signal_light = F32(raw.signal[x]) - raw.signal_offsets[x]
    reference_light = F32(raw.reference[x]) - raw.reference_offsets[x]
    signal = optics.signal.less_leakage(signal_light, reference_light)
    reference = optics.reference.less_leakage(reference_light, signal_light)
    inverse = 1.0 / reference
    correction = raw.lighting[x] * unfading
    out.ratios[x] = signal * inverse * correction

    // Leakage puts each count's noise on both sides of the division, so the noise is carried
    // through from the two counts, which are independent.
    variance = reference_light * reference_light * optics.signal.variance(signal_light)
      + signal_light * signal_light * optics.reference.variance(reference_light)
    out.uncertainties[x] = variance.sqrt() * inverse * inverse * correction * (1.0 / unmixing_gain)

    // A signal count below its offset has negative leakage, which would brighten a dark reference.
    brightness = reference * unmixing_gain
    is_bright = (brightness >= optics.min_reference) & (reference_light >= optics.min_reference)
    is_clipped = (raw.signal[x] >= optics.signal.saturation)
      | (raw.reference[x] >= optics.reference.saturation)
    out.references[x] = brightness
    out.verdicts[x] = if is_clipped {
      :saturated
    } else if raw.lighting[x] == 0.0 {
      :uncalibrated
    } else if is_bright {
      :usable
    } else {
      :too_dim
    }
  }
}
