import random
import ./bands { Position }
import ./color_scale { Scale }
import ./tally { Batch, Counts, RawBands, Tally, lanes }

const ratio_tolerance = 1e-6
const uncertainty_tolerance = 1e-5

table counts_of(verdict: Verdict) -> Counts {
  :usable       => Counts { used: 1 }
  :saturated    => Counts { saturated: 1 }
  :uncalibrated => Counts { uncalibrated: 1 }
  :too_dim      => Counts { too_dim: 1 }
  :faded        => Counts { faded: 1 }
}

data RawRow {
  signal: [u16],
  reference: [u16],
  signal_offsets: [F32],
  reference_offsets: [F32],
  lighting: [F32],
}

fn RawRow.calibration(self) -> BandCalibration {
  RawRow { signal_offsets, reference_offsets, lighting, .. } = self
  BandCalibration { signal_offsets, reference_offsets, lighting }
}

data RatioRow {
  verdicts: List<Verdict> = [],
  ratios: List<F32> = [],
  uncertainties: List<F32> = [],
  references: List<F32> = [],
}

fn words_of(counts: [u16]) -> List<u8> { counts.flat_map(count => copy count.le_bytes()[..]) }

// Measures in the vector loop that makes traces, with each pixel as a region of its own.
fn measure(raw: RawRow, optics: Optics, unfading: F32) -> RatioRow {
  var frames = RawBands { ..RawBands.new(), unfading: [unfading; lanes] }
  var row = RatioRow {}, batch = Batch.new()
  left_out = List.filled(raw.signal.size, false)
  for x in 0..raw.signal.size {
    lane = x % lanes
    frames.signal.lane(lane).store_le16(2 * x, raw.signal[x])
    frames.reference.lane(lane).store_le16(2 * x, raw.reference[x])
    var found = Tally.new()
    found.add([Position(x)], frames, raw.calibration(), optics, left_out, edit batch)
    verdict = Verdict.all.first_where(kind => counts_of(kind) == found.counts(lane))
    weight = found.sums.reference[lane]
    row.verdicts.push(verdict else panic("a pixel is counted once"))
    row.ratios.push(F32(found.sums.signal[lane] / weight))
    row.uncertainties.push(F32(found.sums.variance[lane].sqrt() / weight))
    row.references.push(F32(weight))
  }

  row
}

data PlainPixel { verdict: Verdict, ratio: F64, uncertainty: F64, reference: F64 }

// The plain version: one pixel, in double precision, by the textbook's formulas.
fn plain_pixel(raw: RawRow, optics: Optics, unfading: F32, x: Int) -> PlainPixel {
  a = F64(optics.signal.leakage)
  b = F64(optics.reference.leakage)
  green = F64(raw.signal[x]) - F64(raw.signal_offsets[x])
  red = F64(raw.reference[x]) - F64(raw.reference_offsets[x])
  signal = (green - a * red) / (1.0 - a * b)
  reference = (red - b * green) / (1.0 - a * b)
  correction = F64(raw.lighting[x]) * F64(unfading)

  by_green = (reference + b * signal) / ((1.0 - a * b) * reference * reference)
  by_red = -(a * reference + signal) / ((1.0 - a * b) * reference * reference)
  variance = by_green * by_green * plain_variance(optics.signal, green)
    + by_red * by_red * plain_variance(optics.reference, red)

  var verdict = Verdict.usable
  if min(red, reference) < F64(optics.min_reference) { verdict = :too_dim }
  if raw.lighting[x] == 0.0 { verdict = :uncalibrated }
  if raw.signal[x] >= optics.signal.saturation { verdict = :saturated }
  if raw.reference[x] >= optics.reference.saturation { verdict = :saturated }
  PlainPixel {
    verdict,
    ratio: signal / reference * correction,
    uncertainty: variance.sqrt() * correction,
    reference,
  }
}

fn plain_variance(channel: Channel, light: F64) -> F64 {
  max(light, 0.0) * F64(channel.counts_per_electron) + F64(channel.dark_variance)
}

fn expect_agreement(raw: RawRow, optics: Optics, unfading: F32) {
  row = measure(raw, optics, unfading)
  (signal, reference) = (words_of(raw.signal), words_of(raw.reference))
  calibration = raw.calibration()
  band = RawBand.new(signal, reference, calibration, optics, calibration.strips(optics))
  var entries = List.filled(band.size(), u8(0))
  for x, verdict in row.verdicts {
    plain = plain_pixel(raw, optics, unfading, x)
    if verdict != plain.verdict {
      // Only rounding at the very edge of dimness may split them.
      expect (verdict, plain.verdict) is (:usable, :too_dim) | (:too_dim, :usable)
      expect is_within(ratio_tolerance, optics.min_reference, plain.reference)
    }

    if verdict is :usable {
      expect is_within(ratio_tolerance, row.ratios[x], plain.ratio)
      expect is_within(ratio_tolerance, row.references[x], plain.reference)
      expect is_within(uncertainty_tolerance, row.uncertainties[x], plain.uncertainty)

      // The loops that color pixels work out ratios of their own.
      tolerated_scale(plain.ratio).paint(band, unfading, edit entries)
      expect 3 < entries[x] < 255
    }
  }
}

// A scale so narrow that a ratio outside the tolerance gets the color of one of its ends.
fn tolerated_scale(ratio: F64) -> Scale {
  margin = max(0.9 * ratio_tolerance * ratio.abs(), 1e-30)
  Scale { low: F32(ratio - margin), high: F32(ratio + margin) }
}

fn is_within(fraction: F64, fast: F32, plain: F64) -> Bool {
  (F64(fast) - plain).abs() <= fraction * plain.abs()
}

fn channel(leakage: F32) -> Channel {
  Channel { saturation: 4095, leakage, counts_per_electron: 1.0, dark_variance: 4.0 }
}

fn optics_with(into_signal: F32, into_reference: F32) -> Optics {
  Optics { signal: channel(into_signal), reference: channel(into_reference), min_reference: 50.0 }
}

// Measures counts from a camera whose offset is 100.
fn measured(
  signal: [u16],
  reference: [u16],
  optics: Optics,
  lighting: F32 = 1.0,
  unfading: F32 = 1.0,
) -> RatioRow {
  offsets = List.filled(signal.size, F32(100))
  corrections = List.filled(signal.size, lighting)
  raw = RawRow {
    signal,
    reference,
    signal_offsets: offsets,
    reference_offsets: offsets,
    lighting: corrections,
  }

  measure(raw, optics, unfading)
}

test "a pixel worked by hand" {
  // The markers give 400 and 800 counts, and leak 50 and 200 into each other's channels.
  row = measured([700], [950], optics_with(0.25, 0.125), lighting: 1.5, unfading: 2.0)
  expect row.verdicts == [:usable]
  expect is_within(ratio_tolerance, row.references[0], 800.0)
  expect is_within(ratio_tolerance, row.ratios[0], 1.5)
}

test "the edges of saturation and dimness" {
  row = measured(
    [4094, 4095, 200, 200, 200, 200, 4095],
    [4094, 200, 4095, 150, 149, 0, 100],
    optics_with(0.0, 0.0),
  )
  expect row.verdicts == [:usable, :saturated, :saturated, :usable, :too_dim, :too_dim, :saturated]
  expect measured([200], [200], optics_with(0.0, 0.0), lighting: 0.0).verdicts == [:uncalibrated]
}

test "neither leakage nor a correction makes a dim reference usable" {
  expect measured([3100], [420], optics_with(0.0, 0.1)).verdicts == [:too_dim]
  expect measured([200], [140], optics_with(0.0, 0.0), each(0.1, 9.0), each(0.1, 9.0)).verdicts
    == [:too_dim]
}

test "a dead signal pixel doesn't brighten a dark reference" {
  expect measured([0], [100], optics_with(0.0, 0.6)).verdicts == [:too_dim]
}

test "the uncertainty is the scatter of a noisy pixel's ratios" {
  var rng = random.new(1)
  signal =
    List.filled_by(4000, _ => u16((1600.0 + 1504.0.sqrt() * rng.normal()).round().to_int_clamped()))
  reference =
    List.filled_by(4000, _ => u16((2100.0 + 2004.0.sqrt() * rng.normal()).round().to_int_clamped()))
  optics = optics_with(0.4, 0.3)
  exact = measured([1600], [2100], optics, 1.5)
  var squares = F32(0)
  for ratio in measured(signal, reference, optics, 1.5).ratios {
    squares += (ratio - exact.ratios[0]).powi(2)
  }

  expect is_within(0.04, (squares / 4000.0).sqrt(), F64(exact.uncertainties[0]))
}

fn any_channel(edit rng: random.Rng, max_leakage: F64) -> Channel {
  Channel {
    saturation: u16(rng.between(60_000, 65_535)),
    leakage: if rng.chance(0.2) { 0.0 } else { F32(max_leakage * rng.float()) },
    counts_per_electron: any_scale(edit rng),
    dark_variance: any_scale(edit rng),
  }
}

fn any_scale(edit rng: random.Rng) -> F32 { F32(10.0.pow(6.0 * rng.float() - 3.0)) }
fn any_count(edit rng: random.Rng) -> u16 { u16(rng.below(1 << rng.between(6, 16))) }
fn any_offset(edit rng: random.Rng) -> F32 { round_offset(F64(any_count(edit rng)) * rng.float()) }

// A count that's all leakage but for a few, which is where single precision is most at risk.
fn mostly_leakage(edit rng: random.Rng, offset: F32, leaked: F32) -> u16 {
  u16((offset + leaked + F32(rng.below(4))).to_int_clamped(0, 65_535))
}

test "vector ratios agree with the plain version" (seed: u32, width: u8) {
  var rng = random.new(seed)
  max_leakage = if rng.chance(0.5) { 1.0 } else { 10.0 }
  optics = Optics {
    signal: any_channel(edit rng, max_leakage),
    reference: any_channel(edit rng, 0.9 / max_leakage),
    min_reference: F32(1 << rng.below(6)),
  }

  signal_offsets = List.filled_by(width, _ => any_offset(edit rng))
  reference_offsets = List.filled_by(width, _ => any_offset(edit rng))
  lighting = List.filled_by(width, _ => if rng.chance(0.1) { F32(0) } else { any_scale(edit rng) })
  var signal = List.filled_by(width, _ => any_count(edit rng))
  var reference = List.filled_by(width, _ => any_count(edit rng))
  for x in 0..signal.size {
    if rng.chance(0.25) {
      leaked = optics.signal.leakage * (F32(reference[x]) - reference_offsets[x])
      signal[x] = mostly_leakage(edit rng, signal_offsets[x], leaked)
    } else if rng.chance(0.25) {
      leaked = optics.reference.leakage * (F32(signal[x]) - signal_offsets[x])
      reference[x] = mostly_leakage(edit rng, reference_offsets[x], leaked)
    }
  }

  raw = RawRow { signal, reference, signal_offsets, reference_offsets, lighting }
  expect_agreement(raw, optics, any_scale(edit rng))

  // A strip whose only fault is dimness is colored by another loop.
  sound = RawRow {
    ..raw,
    signal: signal.map(count => min(count, optics.signal.saturation - 1)),
    reference: reference.map(count => min(count, optics.reference.saturation - 1)),
    lighting: lighting.map(level => max(level, 0.001)),
  }

  expect_agreement(sound, optics, any_scale(edit rng))
}
