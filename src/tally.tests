import random
import ./ratios { Channel }

// The first pixels are bright in every lane.
const usable_pixels = 4

// Counts that crowd the edges of dimness and saturation. A reference of 100 gives no finite ratio.
fn any_count(edit rng: random.Rng, at: Size) -> u16 {
  if at < usable_pixels { return u16(rng.between(2000, 3000)) }
  u16(match rng.below(6) {
    0 => 100
    1 => rng.between(148, 154)
    2 => rng.between(4093, 4096)
    else => rng.below(4096)
  })
}

// The plain version: one frame, a pixel at a time. It never looks at a hidden pixel's numbers.
data PlainPoint {
  counts: Counts = Counts {},
  reference: F64 = 0.0,
  signal: F64 = 0.0,
  variance: F64 = 0.0,
}

fn PlainPoint.add(edit self, pixel: ratios.Pixel, is_left_out: Bool) {
  if pixel.is_saturated {
    @counts.saturated += 1
  } else if not pixel.is_calibrated {
    @counts.uncalibrated += 1
  } else if not pixel.is_bright {
    @counts.too_dim += 1
  } else if is_left_out {
    @counts.faded += 1
  } else {
    weight = F64(pixel.reference)
    deviation = weight * F64(pixel.uncertainty)
    @counts.used += 1
    @reference += weight
    @signal += weight * F64(pixel.ratio)
    @variance += deviation * deviation
  }
}

test "each lane has the plain version's counts and sums, to the last bit" (seed: u32) {
  var rng = random.new(seed)
  size = rng.below(2 << rng.below(9))
  leakage = if rng.chance(0.5) { F32(0) } else { F32(0.3 * rng.float()) }
  channel = Channel { saturation: 4095, leakage, counts_per_electron: 0.7, dark_variance: 4.1 }
  optics = Optics { signal: channel, reference: channel, min_reference: 50.0 }
  offsets = List.filled_by(2 * size, _ => F32(100 + rng.below(2)))
  lighting = List.filled_by(size, _ => F32(rng.below(9)) / 7.0)
  calibration = BandCalibration {
    signal_offsets: offsets[..size],
    reference_offsets: offsets[size..],
    lighting,
  }

  var raw = RawBands.new()
  for k in 0..lanes {
    raw.unfading[k] = F32(0.5 + rng.float())
    for at in 0..size {
      raw.signal.lane(k).store_le16(2 * at, any_count(edit rng, at))
      raw.reference.lane(k).store_le16(2 * at, any_count(edit rng, at))
    }
  }

  pixels = List.filled_by(size, at => Position(at)).filter(_ => rng.chance(0.8))
  faded_share = [0.0, 0.3, 1.0][rng.below(3)]
  left_out = List.filled_by(size, _ => rng.chance(faded_share))
  cut = rng.below(pixels.size + 1)
  var found = Tally.new(), batch = Batch.new()
  found.add(pixels[..cut], raw, calibration, optics, left_out, edit batch)
  found.add(pixels[cut..], raw, calibration, optics, left_out, edit batch)
  for k in 0..lanes {
    var plain = PlainPoint {}
    for at in pixels {
      signal = F32(raw.signal.lane(k).load_le16(2 * at))
      reference = F32(raw.reference.lane(k).load_le16(2 * at))
      plain.add(
        calibration.pixel(at, signal, reference).measure(optics, raw.unfading[k]),
        left_out[at],
      )
    }

    expect plain == PlainPoint {
      counts: found.counts(k),
      reference: found.sums.reference[k],
      signal: found.sums.signal[k],
      variance: found.sums.variance[k],
    }
  }
}
