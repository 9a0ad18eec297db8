// Reads what `analyze fish out` saved, and spells what it should have printed.
import csv
import server/scenarios { read_file, read_file_bytes }
import /src/plain_png

// The first two lines that are printed. `source` says where the fading came from.
pub fn summary(counts: Str, source: Str, factor: Str) -> Text {
  "{counts}\nfading was {source}: the last frame's ratios are scaled by {factor}\n"
}

pub fn warning(text: Str) -> Text { "twocolor: warning: {text}\n" }

pub fn saturation_warning(region: Int, frames: Int, kept: Int) -> Text {
  problem = "region {region} has saturated pixels in {frames} of {kept} frames"
  warning("{problem}, so its rises and responses may be wrong")
}

pub fn saved_text(name: Str) -> Text { read_file("out/{name}") else panic("it was saved") }

// A table's lines, with its numbers rounded to hide the last digits of single precision.
pub fn rounded_lines(name: Str) -> List<Text> {
  table = saved_text(name)
  table.lines().map(line => line.split(',').map(rounded).join(","))
}

fn rounded(cell: Str) -> Text {
  if cell.to_float() is some(number) { "{number.round_to(4)}" } else { copy cell }
}

pub data PointRow is csv.Csv {
  region: Int,
  frame: Int,
  ratio: F64?,
  uncertainty: F64?,
  pixels_used: Int,
  pixels_saturated: Int,
  pixels_too_dim: Int,
  pixels_uncalibrated: Int,
  pixels_faded: Int,
}

pub fn saved_points() -> List<PointRow> { csv.decode<PointRow>(saved_text("traces.csv"), ',') }

data RiseRow is csv.Csv { region: Int, first_frame: Int, last_frame: Int }

// Each rise's region, first frame and last frame.
pub fn saved_rises() -> List<(Int, Int, Int)> {
  csv.decode<RiseRow>(saved_text("rises.csv"), ',')
    .map(rise => (rise.region, rise.first_frame, rise.last_frame))
}

pub fn frame_name(frame: Int) -> Text { "frames/{frame.zero_pad(6)}.png" }

fn saved_picture(name: Str) -> plain_png.Picture {
  plain_png.decode(read_file_bytes("out/{name}") else panic("it was saved"))
}

// Each pixel's position in a picture's palette, by rows.
pub fn entries_in(name: Str) -> List<List<u8>> { saved_picture(name).rows }

// The color of each pixel in a picture's first row.
pub fn colors_in(name: Str) -> List<List<u8>> {
  picture = saved_picture(name)
  picture.rows[0].map(index => copy picture.palette.chunk(index, 3))
}
