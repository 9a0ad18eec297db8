// Turns dark frames and flat fields into the offsets, noise and lighting that the kernel needs.
import ./experiment { ChannelSettings, Settings }
import ./problem { Problem }
import ./ratios { Channel, Optics }
import ./statistics

// A pixel with less of the average lighting than this would mostly be corrected by noise.
const min_lighting = 0.05

// Rounding to whole counts adds this much variance, even in the quietest camera.
const rounding_variance = 1.0 / 12.0

// One pixel over the frames of a stack. `squares` adds up its squared deviations from the mean.
data PixelSummary { mean: F64 = 0.0, squares: F32 = 0.0, peak: F32 = 0.0 }

pub type Average { file: Text, frames: Int = 0, pixels: List<PixelSummary> }

pub fn Average.new(file: Str, area: Size) -> Average {
  Average { file, pixels: List.filled(area, PixelSummary {}) }
}

fn Average.problem(self, reason: Str) -> Problem { Problem { file: @file, reason } }

// This is Welford's method, so a stack is never in memory whole.
pub fn Average.add(edit self, frame: [F32]) {
  require frame.size == @pixels.size

  if not frame.all(value => 0.0 <= value <= 65_535.0) {
    fail @problem("it has a pixel outside 0 to 65535")
  }

  @frames += 1
  for at, value in frame {
    edit pixel = @pixels[at]
    deviation = F64(value) - pixel.mean
    pixel.mean += deviation / F64(@frames)
    pixel.squares += F32(deviation * (F64(value) - pixel.mean))
    pixel.peak = max(pixel.peak, value)
  }
}

// The variance of an unlit pixel less its offset.
fn dark_variance(dark: Average, settings: ChannelSettings) -> F64 {
  if settings.read_noise is some(noise) { return noise * noise }
  if dark.frames < 2 {
    fail dark.problem("one dark frame can't show the noise, so add more or set read_noise")
  }

  // A median over the pixels ignores cosmic rays. Sample variances are skewed, so their median is
  // below the true variance, by a factor that Wilson and Hilferty's formula gives.
  freedom = F64(dark.frames - 1)
  squares = statistics.median(dark.pixels.map(pixel => F64(pixel.squares)))
    else panic("an image has pixels")
  read_variance = squares / freedom / (1.0 - 2.0 / (9.0 * freedom)).powi(3)

  // The offset is a mean of noisy frames, so it adds a little noise of its own.
  max(read_variance, rounding_variance) * (1.0 + 1.0 / F64(dark.frames))
}

// How brightly each pixel is lit, where 1 is the average. It's 0 where that can't be measured.
fn relative_lighting(dark: Average, flat: Average, saturation: F32, is_raw: Bool) -> List<F32> {
  var levels = List.filled(flat.pixels.size, 0.0), total = 0.0, count = 0
  for at, lit in flat.pixels {
    unlit = dark.pixels[at]
    if unlit.peak >= saturation or (is_raw and lit.peak >= saturation) { continue }
    levels[at] = if is_raw { lit.mean - unlit.mean } else { lit.mean }
    total += levels[at]
    count += 1
  }

  if count == 0 {
    fail flat.problem("every pixel is saturated, here or in the dark frames")
  }

  average = total / F64(count)
  if is_raw and average < 1.0 {
    fail flat.problem(
      "it's no brighter than the dark frames. If it has no offset, set flats_are_raw to false"
    )
  }

  if average == 0.0 { fail flat.problem("it's black") }
  levels.map(level => if level / average >= min_lighting { F32(level / average) } else { F32(0) })
}

pub type ChannelCalibration { channel: Channel, offsets: List<F32>, lighting: List<F32> }

pub fn ChannelCalibration.new(
  dark: Average,
  flat: Average,
  settings: ChannelSettings,
  flat_is_raw: Bool,
) -> ChannelCalibration {
  require dark.pixels.size == flat.pixels.size

  ChannelCalibration {
    channel: Channel {
      saturation: settings.saturation,
      leakage: settings.leakage,
      counts_per_electron: F32(1.0 / settings.electrons_per_count),
      dark_variance: F32(dark_variance(dark, settings)),
    },
    offsets: dark.pixels.map(pixel => ratios.round_offset(pixel.mean)),
    lighting: relative_lighting(dark, flat, F32(settings.saturation), flat_is_raw),
  }
}

// Each list has an item for every pixel of a frame.
pub type Calibration {
  pub readonly optics: Optics,
  signal_offsets: List<F32>,
  reference_offsets: List<F32>,
  lighting: List<F32>,
}

pub fn Calibration.new(
  take signal: ChannelCalibration,
  take reference: ChannelCalibration,
  settings: Settings,
) -> Calibration {
  lighting = List.filled_by(signal.lighting.size, at => {
    if signal.lighting[at] == 0.0 { F32(0) } else { reference.lighting[at] / signal.lighting[at] }
  })

  Calibration {
    optics: Optics {
      signal: signal.channel,
      reference: reference.channel,
      min_reference: settings.min_reference,
    },
    signal_offsets: signal.offsets,
    reference_offsets: reference.offsets,
    lighting,
  }
}

// Sets a row of counts, which starts at pixel `start` of its frame, beside its calibration.
pub fn Calibration.row(self, start: Size, signal: [u16], reference: [u16]) -> ratios.RawRow {
  end = start + signal.size
  ratios.RawRow {
    signal,
    reference,
    signal_offsets: @signal_offsets[start..end],
    reference_offsets: @reference_offsets[start..end],
    lighting: @lighting[start..end],
  }
}
