// A folder from the facility: the frames of both colors, their calibration and the marked regions.
import cores
import io
import ./bands
import ./calibration { Average, Calibration, ChannelCalibration }
import ./experiment { ChannelSettings, Settings }
import ./ratios { RatioRow }
import ./regions { Regions }
import ./tiff { Shape, Stack }
import ./tally { Batch, RawBands, Tally, Words, lanes }
import ./traces { Block, Frames }

// Frames are read in bands of about this many pixels, which stay in the cache until they're used.
const band_pixels = 1 << 15

pub type Recording {
  pub readonly settings: Settings,
  pub readonly regions: Regions,
  pub readonly calibration: Calibration,
  signal: Stack,
  reference: Stack,
}

pub fn open(folder: Path) -> Recording {
  settings = experiment.parse(io.read("{folder}/{experiment.file_name}"))
  signal = tiff.open("{folder}/signal.tif")
  shape = signal.shape
  reference = open_aligned("{folder}/reference.tif", shape)
  if reference.page_count() != signal.page_count() {
    fail reference.problem(
      "it has {reference.page_count()} frames, but the signal has {signal.page_count()}"
    )
  }

  check_depth(signal, settings.signal)
  check_depth(reference, settings.reference)
  Recording {
    regions: read_regions(open_aligned("{folder}/regions.tif", shape)),
    calibration: Calibration.new(
      calibrate(folder, "signal", shape, settings.signal, settings.flats_are_raw),
      calibrate(folder, "reference", shape, settings.reference, settings.flats_are_raw),
      settings,
    ),
    settings,
    signal,
    reference,
  }
}

fn open_aligned(path: Path, shape: Shape) -> Stack {
  stack = tiff.open(path)
  if stack.shape != shape {
    fail stack.problem("it's {stack.shape}, but the signal is {shape}")
  }

  stack
}

// If no count could reach the saturation level, clipped pixels would pass for good ones.
fn check_depth(frames: Stack, settings: ChannelSettings) {
  max_count = frames.format.max_count else fail frames.not_counts()
  if settings.saturation > max_count {
    fail frames.problem("its counts stop at {max_count}, but saturation is {settings.saturation}")
  }
}

fn read_regions(stack: Stack) -> Regions {
  if stack.page_count() != 1 { fail stack.problem("it has to be a single image") }
  marked = Regions.new(stack.read_counts(0, 0, stack.shape.area()))
  if marked.all.is_empty() { fail stack.problem("it marks no regions") }
  marked
}

fn calibrate(
  folder: Path,
  color: Str,
  shape: Shape,
  settings: ChannelSettings,
  flat_is_raw: Bool,
) -> ChannelCalibration {
  dark = average_of(open_aligned("{folder}/{color}_dark.tif", shape))
  flat = average_of(open_aligned("{folder}/{color}_flat.tif", shape))
  ChannelCalibration.new(dark, flat, settings, flat_is_raw)
}

fn average_of(stack: Stack) -> List<Average> {
  cores.map(bands.covering(stack.shape.area()), band => {
    var average = Average.new(stack.name(), band.size())
    var words = List.filled(2 * band.size(), u8(0))
    for page in 0..stack.page_count() {
      if stack.format is :float32 {
        average.add(stack.read_values(page, band.start, band.end))
      } else {
        stack.read_words(page, band.start, edit words)
        average.add_words(words)
      }
    }

    average
  })
}

pub fn Recording.shape(self) -> Shape { @signal.shape }
pub fn Recording.frame_count(self) -> Size { @signal.page_count() }

// Adds up each region in some frames. `pages` says where each of those is in the recording.
pub fn Recording.add_up(
  self,
  frames: Frames,
  page: fn(Size) -> Size,
  unfading: fn(Size) -> F32,
) -> Block {
  var raw = RawBands.new()
  for lane in 0..frames.size() { raw.unfading[lane] = unfading(frames.start + lane) }
  var block = Block.new(frames, @regions.all.size), batch = Batch.new()
  var tallies = List.filled(@regions.slot_count, Tally.new())
  for marked in @regions.bands {
    if marked.patches.is_empty() { continue }
    band = marked.band
    for lane in 0..frames.size() {
      at = page(frames.start + lane)
      @signal.read_words(at, band.start, edit raw.signal.lane(lane)[..2 * band.size()])
      @reference.read_words(at, band.start, edit raw.reference.lane(lane)[..2 * band.size()])
    }

    for patch in marked.patches {
      edit found = tallies[patch.slot]
      found.add(patch.pixels, raw, @calibration.of(band), @calibration.optics, edit batch)
      if patch.is_last {
        block.put(patch.region, @regions.all[patch.region].area, found)
        found = Tally.new()
      }
    }
  }

  block
}

// Passes `visit` each row of one frame's ratios, from the top.
pub fn Recording.measure(self, frame: Size, unfading: F32, visit: fn(RatioRow)) {
  Shape { width, height } = @shape()
  band_rows = band_pixels.ceil_div(width)
  var row = RatioRow.new(width)
  for top in 0..height by band_rows {
    bottom = min(top + band_rows, height)
    signal = @signal.read_counts(frame, top * width, bottom * width)
    reference = @reference.read_counts(frame, top * width, bottom * width)
    for y in top..bottom {
      raw = @calibration.row(
        y * width,
        signal.chunk(y - top, width),
        reference.chunk(y - top, width),
      )
      ratios.measure(raw, @calibration.optics, unfading, edit row)
      visit(row)
    }
  }
}
