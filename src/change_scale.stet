// The colors of a stimulus's map, which run from a fall to a rise.
import ./color_scale { ramp_size, ramp_start }
import ./decimals
import ./indexed_png { Color }
import ./stimuli { MapLimit, Stimulus }

// No change is pale yellow, since white and gray are for hidden pixels.
const blue_to_red: List<Color> = [
  [49, 54, 149],
  [116, 173, 209],
  [255, 255, 191],
  [244, 109, 67],
  [165, 0, 38],
]

pub const palette = color_scale.palette_through(blue_to_red)

// A change beyond either limit gets that end's color.
pub inline fn entry_for(change: F64, limit: MapLimit) -> u8 {
  step = (change / limit + 1.0) * (F64(ramp_size) / 2.0)
  u8(ramp_start + step.to_int_clamped(0, ramp_size - 1))
}

pub fn legend(stimulus: Stimulus) -> Text {
  title = "{stimulus.name}: ratio after / ratio before, less 1"
  color_scale.draw_legend(title, palette, "dim or unknown", quarter => {
    decimals.seven_digits(stimulus.map_limit * (F64(quarter - 2) / 2.0))
  })
}
