import random
import ./ratios { BandCalibration, Channel, Optics, Pixel }

test "no ratio has a hidden pixel's color" {
  expect palette.size == 256 and palette[ramp_start] == viridis[0] and palette[255] == viridis[8]
  for hidden in Hidden.all { expect palette.count(color => color == hidden.color) == 1 }
}

test "ratios climb the ramp, and stop at its ends" {
  lit = Pixel {
    is_saturated: false,
    is_calibrated: true,
    is_bright: true,
    ratio: 2.0,
    uncertainty: 0.0,
    reference: 1.0,
  }

  row = [F32(-5), 1.0, 2.0, 3.0, 1e30].map(ratio => Pixel { ..lit, ratio }) + [
    Pixel { ..lit, is_bright: false },
    Pixel { ..lit, is_saturated: true },
    Pixel { ..lit, is_calibrated: false, ratio: F32.nan() },
  ]
  pixels = row.map(pixel => Scale { low: 1.0, high: 3.0 }.entry_for(pixel))
  expect pixels == [3, 3, 129, 255, 255, 0, 1, 2]
}

test "a dark background doesn't hide a lone pixel of another kind" (seed: u32) {
  var rng = random.new(seed)
  size = rng.below(5 * strip_pixels)
  var signal = List<u8>(), reference = List<u8>()
  for _ in 0..size {
    signal.put_le16(if rng.chance(0.005) { 4095 } else { 200 })
    reference.put_le16(if rng.chance(0.01) { 150 } else { 149 })
  }

  offsets = List.filled_by(size, _ => if rng.chance(0.01) { F32(98.25) } else { 100.0 })
  lighting = List.filled_by(size, _ => if rng.chance(0.005) { F32(0) } else { 1.0 })
  calibration = BandCalibration { signal_offsets: offsets, reference_offsets: offsets, lighting }
  camera = Channel { saturation: 4095, leakage: 0.0, counts_per_electron: 1.0, dark_variance: 4.0 }
  optics = Optics {
    signal: camera,
    reference: camera,
    min_reference: F32(rng.between(196, 204)) / 4.0,
  }

  raw = RawBand.new(signal, reference, calibration, optics, calibration.strips(optics))
  scale = Scale { low: 0.0, high: 3.0 }
  var pixels = List.filled(size, u8(99))
  scale.paint(raw, 1.0, edit pixels)
  expect pixels == List.filled_by(size, at => scale.entry_for(raw.pixel(at).measure(optics, 1.0)))
}

test "a scale covers the peaks, and leaves room above a quiet recording" {
  expect Scale.covering([1.0, 1.0, 1.0, 5.0, 5.0]).high == 5.0
  expect Scale.covering([1.0, 1.1, 0.9]).high == 2.0
  expect Scale.covering([]).high == 1.0 and Scale.covering([-1.0]).high == 1.0
}

test "the legend names both ends" {
  legend = Scale { low: 0.5, high: 2.25 }.legend()
  expect legend.contains(">0.5<") and legend.contains(">2.25<") and legend.contains("#fde725")
}
