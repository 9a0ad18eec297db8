// Small recordings for tests.
import ./tiff { Shape }
import ./tiff_writer

pub const offset = 100

// A 12-bit camera with no leakage, where a reference under 50 counts is too dim.
pub fn settings_with(more: Str = "") -> Text {
  channel = `{"saturation": 4095, "electrons_per_count": 1, "read_noise": 2}`
  "\{{more} \"frame_seconds\": 0.5, \"min_reference\": 50, \"signal\": {channel}, \"reference\": {channel}}"
}

pub fn stack(width: Int, pages: [List<u16>]) -> List<u8> {
  var file = List<u8>()
  shape = Shape { width, height: pages[0].size / width }
  tiff_writer.write(shape, pages.size, page => pages[page], bytes => file.extend(bytes))
  file
}

// An evenly lit recording.
pub data Scene {
  width: Int,
  labels: List<u16>,
  signal: List<List<u16>>,
  reference: List<List<u16>>,
  more_settings: Text = "",
}

pub fn Scene.files(self) -> List<(Text, List<u8>)> {
  dark = stack(@width, [List.filled(@labels.size, u16(offset))])
  flat = stack(@width, [List.filled(@labels.size, u16(2000))])
  [
    ("settings.json", settings_with(@more_settings).into_bytes()),
    ("signal.tif", stack(@width, @signal)),
    ("reference.tif", stack(@width, @reference)),
    ("regions.tif", stack(@width, [@labels])),
    ("signal_dark.tif", dark),
    ("reference_dark.tif", dark),
    ("signal_flat.tif", flat),
    ("reference_flat.tif", flat),
  ]
}
