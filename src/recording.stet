// A folder from the facility: the frames of both colors, their calibration and the marked regions.
import cores
import io
import ./bands
import ./calibration { Average, Calibration, ChannelCalibration }
import ./experiment { ChannelSettings, Settings }
import ./ratios { RatioRow }
import ./regions { Regions }
import ./tiff { Shape, Stack }
import ./traces { Point }

// Frames are read in bands of about this many pixels, which stay in the cache until they're used.
const band_pixels = 1 << 15

pub type Recording {
  pub readonly settings: Settings,
  pub readonly regions: Regions,
  pub readonly calibration: Calibration,
  signal: Stack,
  reference: Stack,
}

pub fn open(folder: Path) -> Recording {
  settings = experiment.parse(io.read("{folder}/{experiment.file_name}"))
  signal = tiff.open("{folder}/signal.tif")
  shape = signal.shape
  reference = open_aligned("{folder}/reference.tif", shape)
  if reference.page_count() != signal.page_count() {
    fail reference.problem(
      "it has {reference.page_count()} frames, but the signal has {signal.page_count()}"
    )
  }

  check_depth(signal, settings.signal)
  check_depth(reference, settings.reference)
  Recording {
    regions: read_regions(open_aligned("{folder}/regions.tif", shape)),
    calibration: Calibration.new(
      calibrate(folder, "signal", shape, settings.signal, settings.flats_are_raw),
      calibrate(folder, "reference", shape, settings.reference, settings.flats_are_raw),
      settings,
    ),
    settings,
    signal,
    reference,
  }
}

fn open_aligned(path: Path, shape: Shape) -> Stack {
  stack = tiff.open(path)
  if stack.shape != shape {
    fail stack.problem("it's {stack.shape}, but the signal is {shape}")
  }

  stack
}

// If no count could reach the saturation level, clipped pixels would pass for good ones.
fn check_depth(frames: Stack, settings: ChannelSettings) {
  max_count = frames.format.max_count else fail frames.not_counts()
  if settings.saturation > max_count {
    fail frames.problem("its counts stop at {max_count}, but saturation is {settings.saturation}")
  }
}

fn read_regions(stack: Stack) -> Regions {
  if stack.page_count() != 1 { fail stack.problem("it has to be a single image") }
  marked = Regions.new(stack.read_counts(0, 0, stack.shape.area()), stack.shape.width)
  if marked.all.is_empty() { fail stack.problem("it marks no regions") }
  marked
}

fn calibrate(
  folder: Path,
  color: Str,
  shape: Shape,
  settings: ChannelSettings,
  flat_is_raw: Bool,
) -> ChannelCalibration {
  dark = average_of(open_aligned("{folder}/{color}_dark.tif", shape))
  flat = average_of(open_aligned("{folder}/{color}_flat.tif", shape))
  ChannelCalibration.new(dark, flat, settings, flat_is_raw)
}

fn average_of(stack: Stack) -> List<Average> {
  cores.map(bands.covering(stack.shape.area()), band => {
    var average = Average.new(stack.name(), band.size())
    var words = List.filled(2 * band.size(), u8(0))
    for page in 0..stack.page_count() {
      if stack.format is :float32 {
        average.add(stack.read_values(page, band.start, band.end))
      } else {
        stack.read_words(page, band.start, edit words)
        average.add_words(words)
      }
    }

    average
  })
}

pub fn Recording.shape(self) -> Shape { @signal.shape }
pub fn Recording.frame_count(self) -> Size { @signal.page_count() }

// Returns each region's point in one frame, and passes `visit` each row of ratios from the top.
// Without `adds_up`, it returns no points.
pub fn Recording.measure(
  self,
  frame: Size,
  unfading: F32,
  visit: fn(RatioRow),
  adds_up: Bool = true,
) -> List<Point> {
  Shape { width, height } = @shape()
  band_rows = band_pixels.ceil_div(width)
  var points = List.filled(if adds_up { @regions.all.size } else { 0 }, Point.new())
  var row = RatioRow.new(width)
  for top in 0..height by band_rows {
    bottom = min(top + band_rows, height)
    signal = @signal.read_counts(frame, top * width, bottom * width)
    reference = @reference.read_counts(frame, top * width, bottom * width)
    for y in top..bottom {
      raw = @calibration.row(
        y * width,
        signal.chunk(y - top, width),
        reference.chunk(y - top, width),
      )
      ratios.measure(raw, @calibration.optics, unfading, edit row)
      if adds_up { traces.add_row(edit points, row, @regions.runs_by_row[y]) }
      visit(row)
    }
  }

  points
}
