import random

const camera = ChannelSettings { saturation: 4095, electrons_per_count: 2.0 }

const settings = Settings {
  frame_seconds: 1.0,
  min_reference: 10.0,
  signal: camera,
  reference: camera,
}

fn average_of(frames: [List<F32>], max_count: u16 = 65_535) -> List<Average> {
  var average = Average.new("stack.tif", frames[0].size, max_count)
  for frame in frames { average.add(frame) }
  [average]
}

fn steady_dark(area: Size) -> List<Average> {
  average_of(List.filled(2, List.filled(area, F32(100))))
}

fn lit_by(flat: List<F32>, is_raw: Bool = true) -> ChannelCalibration {
  ChannelCalibration.new(steady_dark(flat.size), average_of([flat]), camera, is_raw)
}

// The reference's lighting, where the signal's is even.
fn lighting_of(reference: ChannelCalibration) -> List<F32> {
  even = lit_by(List.filled(reference.offsets.size, F32(1100)))
  Calibration.new(even, reference, settings).pixels.lighting
}

fn lighting_from(flat: List<F32>, is_raw: Bool = true) -> List<F32> {
  lighting_of(lit_by(flat, is_raw))
}

test "an offset is its pixel's mean, to a 256th of a count" {
  dark = average_of([[100.0, 90.0], [100.0, 92.0], [101.0, 94.0]])
  found = ChannelCalibration.new(dark, average_of([[900.0, 900.0]]), camera, true)
  expect found.offsets == [100.0 + 85.0 / 256.0, 92.0]
  expect found.channel.counts_per_electron == 0.5
}

test "lighting is relative to the average, and unknown where the flat is dark or saturated" {
  expect lighting_from([600.0, 2590.0, 110.0, 4095.0]) == [0.5, 2.49, 0.0, 0.0]
  expect lighting_from([0.25, 0.75], is_raw: false) == [0.5, 1.5]
}

test "a pixel that saturates in any dark or flat frame is uncalibrated" {
  dark = average_of([[100.0, 100.0, 100.0], [4095.0, 100.0, 100.0]])
  flat = average_of([[3000.0, 4095.0, 3000.0], [3000.0, 3000.0, 3000.0]])
  expect lighting_of(ChannelCalibration.new(dark, flat, camera, true)) == [0.0, 0.0, 1.0]
}

test "a pixel that an 8-bit dark frame clips is uncalibrated" {
  dark = average_of(List.filled(2, [F32(254), 255.0]), max_count: 255)
  flat = average_of([[3000.0, 3000.0]])
  expect lighting_of(ChannelCalibration.new(dark, flat, camera, true)) == [1.0, 0.0]
}

test "a ratio is scaled up where the signal is lit less than the reference" {
  signal = lit_by([600.0, 1600.0, 4095.0, 1100.0])
  reference = lit_by([1350.0, 850.0, 1100.0, 4095.0])
  expect Calibration.new(signal, reference, settings).pixels.lighting == [2.5, 0.5, 0.0, 0.0]
}

test "a slide that saturates part of one flat doesn't change the ratios" {
  signal = lit_by([2600.0, 3100.0, 4095.0, 4095.0])
  reference = lit_by([1100.0, 1300.0, 2100.0, 2100.0])
  expect Calibration.new(signal, reference, settings).pixels.lighting == [1.0, 1.0, 0.0, 0.0]
}

test "an unlit pixel may be negative in a flat that has had its offset removed" {
  expect lighting_from([1001.0, 2000.0, -1.0], is_raw: false) == [1.001, 2.0, 0.0]
}

test "read noise is measured from few frames or many, despite a cosmic ray" {
  count = each(2, 20)
  var rng = random.new(1)
  var frames =
    List.filled_by(count, _ => List.filled_by(4000, _ => F32(100.0 + 3.0 * rng.normal())))
  frames[1][7] = 60_000.0
  expected = 9.0 * (1.0 + 1.0 / F64(count))
  expect dark_variance(average_of(frames), camera).is_near(expected, 0.1 * expected)
}

test "read noise is that of most pixels, whichever bands they're in" {
  darks = [F32(2), 8.0, 8.0, 8.0, 40.0].flat_map(swing => {
    average_of([List.filled(band_pixels, F32(100)), List.filled(band_pixels, 100.0 + swing)])
  })

  expect dark_variance(darks, camera) == dark_variance(darks[1..2], camera)
}

test "dividing by a count of frames gives the plain quotient" (seed: u32) {
  var rng = random.new(seed)
  for _ in 0..100 {
    (value, count) =
      (rng.normal() * (9.0 * rng.normal()).exp(), F64(1 + rng.below(2 << rng.below(20))))
    expect divide(value, count) == value / count
  }
}

test "a single dark frame needs read_noise" {
  dark = average_of([[100.0]])
  expect dark_variance(dark, camera) fails Problem { .. }
  expect dark_variance(dark, ChannelSettings { ..camera, read_noise: 3.0 }) == 9.0
}

test "raw counts can't be negative" {
  expect lit_by([900.0, 900.0, -1.0]) fails Problem { .. }
  dark = average_of([[100.0], [-1.0]])
  expect ChannelCalibration.new(
    dark,
    average_of([[900.0]]),
    camera,
    each(true, false),
  ) fails Problem { .. }
}

test "a flat that says nothing about the lighting is refused" {
  expect lighting_from([each(100.0, 1.0, 4095.0, -1.0, F32.nan())]) fails Problem { .. }
  expect lighting_from([0.0], is_raw: false) fails Problem { .. }
  expect lighting_from([2.0, -1.5, 1.0, -1.0], is_raw: false) fails Problem { .. }
  expect Calibration.new(lit_by([4095.0, 900.0]), lit_by([900.0, 4095.0]), settings) fails Problem {
    ..,
  }
}
