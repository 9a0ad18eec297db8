// Proves that single precision and the kernel's shortcuts don't spoil a pixel's verdict or ratio.
//
// It starts from a count less its offset. That this subtraction is exact is only tested.
part of ratios

// The model at the top of ratios.stet, solved in double precision by Cramer's rule: s is
// `signal / determinant`, and r is `reference / determinant`.
spec data Solution { signal: F64, reference: F64, determinant: F64 }

spec fn solve(raw: RawPixel, optics: Optics) -> Solution {
  (into_signal, into_reference) = (F64(optics.signal.leakage), F64(optics.reference.leakage))
  signal = F64(raw.signal - raw.signal_offset)
  reference = F64(raw.reference - raw.reference_offset)
  Solution {
    signal: reference.mul_add(-into_signal, signal),
    reference: signal.mul_add(-into_reference, reference),
    determinant: 1.0 - into_signal * into_reference,
  }
}

// What 16-bit counts and settings.json allow.
spec fn is_in_range(raw: RawPixel, optics: Optics) -> Bool {
  (raw.signal - raw.signal_offset).abs() <= 65_535.0
    and (raw.reference - raw.reference_offset).abs() <= 65_535.0
    and 0.0 <= optics.signal.leakage <= 10.0
    and 0.0 <= optics.reference.leakage <= 10.0
    and optics.signal.leakage * optics.reference.leakage <= 0.9
    and 1.0 <= optics.min_reference <= 65_535.0
}

// Leakage never lets in a pixel whose reference marker is too dim, nor keeps out a bright one.
pub proof fn dimness_is_within_tolerance(raw: RawPixel, optics: Optics) {
  require is_in_range(raw, optics)

  spec plain = solve(raw, optics)
  spec marker = plain.reference / plain.determinant
  claim if is_bright_enough(raw, optics) { marker >= 0.999_999 * F64(optics.min_reference) }
  claim if marker >= 1.000_001 * F64(optics.min_reference) {
    is_bright_enough(raw, optics) == (raw.reference - raw.reference_offset >= optics.min_reference)
  }

  signal_light = raw.signal - raw.signal_offset
  reference_light = raw.reference - raw.reference_offset
  unmixed = optics.reference.less_leakage(reference_light, signal_light)
  gain = optics.unmixing_gain()
  leakage_is_removed_closely(optics.reference, reference_light, signal_light)
  prove 0.099 <= plain.determinant <= 1.0 and 0.99 <= gain <= 11.0
  prove (F64(gain) * plain.determinant - 1.0).abs() <= 1.3e-7
  if unmixed >= 0.02 {
    prove 0.01 <= plain.reference <= 1e6
    prove (F64(unmixed) - plain.reference).abs() <= 1.1e-7 * plain.reference
    prove (F64(unmixed * gain) - marker).abs() <= 5e-7 * marker
  } else {
    prove unmixed * gain < 0.5 and marker < 0.9
  }
}

// A usable pixel's ratio is within one part in a million, unless it has next to no signal.
pub proof fn ratios_are_within_tolerance(raw: RawPixel, optics: Optics, unfading: F32) {
  require is_in_range(raw, optics), is_trusted(raw, optics)
  require 1e-6 <= raw.lighting <= 1e6, 1e-6 <= unfading <= 1e6
  require solve(raw, optics).signal.abs() >= 0.01

  spec plain = solve(raw, optics)
  spec ratio = plain.signal / plain.reference * F64(raw.lighting) * F64(unfading)
  claim (F64(raw.measure(optics, unfading).ratio) - ratio).abs() <= 1e-6 * ratio.abs()

  signal_light = raw.signal - raw.signal_offset
  reference_light = raw.reference - raw.reference_offset
  signal = optics.signal.less_leakage(signal_light, reference_light)
  reference = optics.reference.less_leakage(reference_light, signal_light)
  prove 0.99 <= optics.unmixing_gain() <= 11.0
  prove reference >= 0.09
  leakage_is_removed_closely(optics.signal, signal_light, reference_light)
  leakage_is_removed_closely(optics.reference, reference_light, signal_light)
  quotient_is_close(signal, reference, plain, raw.lighting, unfading)
}

proof fn leakage_is_removed_closely(channel: Channel, light: F32, other_light: F32) {
  require 0.0 <= channel.leakage <= 10.0, light.abs() <= 65_535.0, other_light.abs() <= 65_535.0

  spec fast = F64(channel.less_leakage(light, other_light))
  spec plain = F64(other_light).mul_add(-F64(channel.leakage), F64(light))
  claim fast.abs() <= 1e6 and plain.abs() <= 1e6
  claim (fast - plain).abs() <= 7e-8 * fast.abs() + 3e-10
}

proof fn quotient_is_close(
  signal: F32,
  reference: F32,
  plain: Solution,
  lighting: F32,
  unfading: F32,
) {
  require 0.01 <= plain.signal.abs() <= 1e6, signal.abs() <= 1e6
  require 0.08 <= plain.reference <= 1e6, 0.08 <= reference <= 1e6
  require 1e-6 <= lighting <= 1e6, 1e-6 <= unfading <= 1e6
  require (F64(signal) - plain.signal).abs() <= 1.1e-7 * plain.signal.abs()
  require (F64(reference) - plain.reference).abs() <= 1.1e-7 * plain.reference

  spec fast = F64(signal * (1.0 / reference) * (lighting * unfading))
  spec ratio = plain.signal / plain.reference * F64(lighting) * F64(unfading)
  claim (fast - ratio).abs() <= 1e-6 * ratio.abs()

  prove if plain.signal >= 0.01 { (fast - ratio).abs() <= 9e-7 * ratio }
  prove if plain.signal <= -0.01 { (fast - ratio).abs() <= -9e-7 * ratio }
}
