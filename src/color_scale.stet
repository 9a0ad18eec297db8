// The colors of an activity map. One scale serves a whole recording, so that its frames compare.
import json { Json }
import markup
import cpu/simd512
import ./indexed_png { Color }
import ./ratios { Pixel, RawBand, strip_pixels }
import ./statistics

// A palette starts with these, and its other entries are a ramp.
pub table Hidden | color: Color    | caption: Str {
  too_dim        | [0, 0, 0]       | "too dim"
  saturated      | [255, 255, 255] | "saturated"
  uncalibrated   | [96, 96, 96]    | "uncalibrated"
}

pub const ramp_start = Hidden.all.size
pub const ramp_size = 256 - ramp_start

// Evenly spaced stops of viridis, which has no grays and suits color-blind readers.
const viridis: List<Color> = [
  [68, 1, 84],
  [71, 45, 123],
  [59, 82, 139],
  [44, 114, 142],
  [33, 145, 140],
  [40, 174, 128],
  [94, 201, 98],
  [173, 220, 48],
  [253, 231, 37],
]

fn ramp_color(stops: [Color], step: Int) -> Color {
  last = ramp_size - 1
  position = step * (stops.size - 1)
  (below, above, share) = (stops[position / last], stops[position.ceil_div(last)], position % last)
  var color = [u8(0); 3]
  for part in 0..3 {
    color[part] = u8((below[part] * (last - share) + above[part] * share) / last)
  }

  color
}

pub fn palette_through(stops: [Color]) -> List<Color> {
  Hidden.all.map(hidden => hidden.color)
    + List.filled_by(ramp_size, step => ramp_color(stops, step))
}

pub const palette = palette_through(viridis)

type End = F32 where -1e30 <= it <= 1e30  // So the difference of two is finite.

// A ratio beyond either end gets that end's color.
pub data Scale is Json { low: End, high: End } where low < high, "low has to be below high"

// Runs from 0 to near the highest of the regions' ratios. It always reaches twice the usual ratio,
// so that a quiet recording's noise isn't stretched to look like activity.
pub fn Scale.covering(region_ratios: [F64]) -> Scale {
  if statistics.median(region_ratios) is some(usual)
      and statistics.quantile(region_ratios, 0.995) is some(peak) {
    high = F32(max(2.0 * usual, peak))
    if high > 0.0 { return Scale { low: 0.0, high } }
  }

  Scale { low: 0.0, high: 1.0 }
}

// Whether just the usable pixels have the color of a ratio.
pub spec fn shows_just_usable(pixels: [u8], raw: RawBand) -> Bool {
  pixels.size == raw.size() and every at in 0..pixels.size {
    (pixels[at] >= ramp_start) == ratios.is_trusted(raw.pixel(at), raw.optics)
  }
}

// Writes each pixel's position in the palette.
pub simd fn Scale.paint(self, raw: RawBand, unfading: F32, edit pixels: [u8]) {
  require pixels.size == raw.size()

  claim shows_just_usable(pixels, raw)

  // The shortcuts for dark and sound strips change no pixel's color.
  claim every at in 0..pixels.size {
    pixels[at] == @entry_for(raw.pixel(at).measure(raw.optics, unfading))
  }

  simd512.enable()
  optics = raw.optics
  whole = pixels.size - pixels.size % strip_pixels
  for strip in 0..raw.strips.size {
    start = strip * strip_pixels
    match raw.kind_of(strip) {
      :dark => for k in 0..strip_pixels { pixels[start + k] = u8(Int(Hidden.too_dim)) }
      :sound => for k in 0..strip_pixels {
        pixel = raw.pixel(start + k).measure(optics, unfading)
        pixels[start + k] = @entry_for(Pixel { ..pixel, is_saturated: false, is_calibrated: true })
      }
      :mixed => for k in 0..strip_pixels {
        pixels[start + k] = @entry_for(raw.pixel(start + k).measure(optics, unfading))
      }
    }
  }

  for at in whole..pixels.size {
    pixels[at] = @entry_for(raw.pixel(at).measure(optics, unfading))
  }
}

inline fn Scale.entry_for(self, pixel: Pixel) -> u8 {
  claim (result >= ramp_start) == pixel.is_usable()

  steps_per_ratio = F32(ramp_size) / (@high - @low)
  step = ((pixel.ratio - @low) * steps_per_ratio).to_int_clamped(0, ramp_size - 1)
  u8(
    pixel.choose(
      saturated: u32(Int(Hidden.saturated)),
      uncalibrated: u32(Int(Hidden.uncalibrated)),
      too_dim: u32(Int(Hidden.too_dim)),
      usable: u32(step) + u32(ramp_start),
    )
  )
}

fn css(color: Color) -> Text { "#{color[0].hex(2)}{color[1].hex(2)}{color[2].hex(2)}" }

pub fn Scale.legend(self) -> Text {
  draw_legend("signal / reference", palette, Hidden.too_dim.caption, quarter => {
    ratio = @low + (@high - @low) * F32(quarter) / 4.0
    "{ratio.round_to(4)}"
  })
}

// An SVG picture that says what the colors mean. `label` gets the quarters of the ramp, from 0
// to 4.
pub fn draw_legend(
  title: Str,
  colors: [Color],
  black_caption: Str,
  label: fn(Int) -> Text,
) -> Text {
  var shapes = List<Html>()
  for step, color in colors[ramp_start..] {
    shapes.push("<rect x='{40 + 2 * step}' y='36' width='3' height='24' fill='{css(color)}'/>")
  }

  for quarter in 0..=4 {
    shapes.push(
      "<text x='{40 + ramp_size * quarter / 2}' y='80' text-anchor='middle'>{label(quarter)}</text>"
    )
  }

  for at, hidden in Hidden.all {
    x = 40 + 150 * at
    shapes.push(
      "<rect x='{x}' y='100' width='18' height='18' stroke='black' fill='{css(hidden.color)}'/>"
    )
    caption = if hidden is :too_dim { black_caption } else { hidden.caption }
    shapes.push("<text x='{x + 26}' y='114'>{caption}</text>")
  }

  picture: Html = """
    <svg xmlns="http://www.w3.org/2000/svg" width="586" height="134" font-family="sans-serif" font-size="14">
    <rect width="586" height="134" fill="white"/><text x="40" y="24">{title}</text>{shapes}</svg>
    """
  picture.xml()
}
