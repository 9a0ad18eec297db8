// A folder from the facility: the frames of both colors, their calibration and the marked regions.
import cores
import io
import ./adder { Adder }
import ./bands { Band, band_pixels }
import ./calibration { Average, Calibration, ChannelCalibration }
import ./experiment { ChannelSettings, Settings }
import ./faded { Ending, FadedPixels, Watch }
import ./measured { Measured }
import ./plain_frame { Exposure, PlainFrame }
import ./ratios { RawBand }
import ./regions { Regions }
import ./skipping { KeptFrames }
import ./tiff { Shape, Stack }
import ./tally { RawBands, View, lanes }
import ./traces { Block, Frames }

// Larger reads take fewer system calls, where only one frame at a time has to fit in the cache.
const bands_per_read = 4

// The frames of both colors.
type Film { signal: Stack, reference: Stack }

pub type Recording {
  pub readonly settings: Settings,
  pub readonly kept: KeptFrames,
  pub readonly regions: Regions,
  pub readonly calibration: Calibration,
  pub readonly faded_pixels: FadedPixels,
  film: Film,
}

pub fn open(folder: Path) -> Recording {
  settings = experiment.parse(io.read("{folder}/{experiment.file_name}"))
  signal = tiff.open("{folder}/signal.tif")
  shape = signal.shape
  reference = open_aligned("{folder}/reference.tif", shape)
  if reference.page_count() != signal.page_count() {
    fail reference.problem(
      "it has {reference.page_count()} frames, but the signal has {signal.page_count()}"
    )
  }

  kept = settings.kept_frames(signal.page_count())
  check_depth(signal, settings.signal)
  check_depth(reference, settings.reference)
  labels = read_labels(open_aligned("{folder}/regions.tif", shape))
  marked = Regions.new(labels)
  calibrated = Calibration.new(
    calibrate(folder, "signal", shape, settings.signal, settings.flats_are_raw),
    calibrate(folder, "reference", shape, settings.reference, settings.flats_are_raw),
    settings,
  )

  film = Film { signal, reference }
  faded_pixels = FadedPixels.new(labels, film.endings(marked, calibrated, kept))
  Recording { settings, kept, regions: marked, calibration: calibrated, faded_pixels, film }
}

fn open_aligned(path: Path, shape: Shape) -> Stack {
  stack = tiff.open(path)
  if stack.shape != shape {
    fail stack.problem("it's {stack.shape}, but the signal is {shape}")
  }

  stack
}

// If no count could reach the saturation level, clipped pixels would pass for good ones.
fn check_depth(frames: Stack, settings: ChannelSettings) {
  max_count = frames.format.max_count else fail frames.not_counts()
  if settings.saturation > max_count {
    fail frames.problem("its counts stop at {max_count}, but saturation is {settings.saturation}")
  }
}

fn read_labels(stack: Stack) -> List<u16> {
  if stack.page_count() != 1 { fail stack.problem("it has to be a single image") }
  labels = stack.read_counts(0, 0, stack.shape.area())
  if labels.all(label => label == 0) { fail stack.problem("it marks no regions") }
  labels
}

fn calibrate(
  folder: Path,
  color: Str,
  shape: Shape,
  settings: ChannelSettings,
  flat_is_raw: Bool,
) -> ChannelCalibration {
  dark = average_of(open_aligned("{folder}/{color}_dark.tif", shape))
  flat = average_of(open_aligned("{folder}/{color}_flat.tif", shape))
  ChannelCalibration.new(dark, flat, settings, flat_is_raw)
}

fn average_of(stack: Stack) -> List<Average> {
  cores.map(bands.covering(stack.shape.area()), band => {
    var average = Average.new(stack.name(), band.size(), stack.format.max_count else 65_535)
    var words = List.filled(2 * band.size(), u8(0))
    for page in 0..stack.page_count() {
      if stack.format is :float32 {
        average.add(stack.read_values(page, band.start, band.end))
      } else {
        stack.read_words(page, band.start, edit words)
        average.add_words(words)
      }
    }

    average
  })
}

pub fn Recording.shape(self) -> Shape { @film.signal.shape }
pub fn Recording.frame_count(self) -> Size { @film.signal.page_count() }

fn Film.read(self, frame: Size, start: Size, end: Size, edit signal: [u8], edit reference: [u8]) {
  @signal.read_words(frame, start, edit signal[..2 * (end - start)])
  @reference.read_words(frame, start, edit reference[..2 * (end - start)])
}

// Whether every read of this frame, so far, has agreed with `exposure`. The claims below hold for
// whatever the files have in them, and so leave reading a TIFF to the tests.
pub spec fn was_read_as(page: Int, exposure: Exposure) -> Bool {
  every Film.read(_, frame, start, end, signal, reference) returned _ {
    frame != page or exposure.is_in(signal, reference, start, end)
  }
}

spec fn were_read_as(pages: [Size], exposures: [Exposure]) -> Bool {
  exposures.size == pages.size
    and every at, exposure in exposures { was_read_as(pages[at], exposure) }
}

// How each pixel fared in the last kept frames. Bands that have no regions aren't read.
fn Film.endings(self, marked: Regions, calibrated: Calibration, kept: KeptFrames) -> List<Ending> {
  cores
    .map(marked.bands, each_band => {
      if each_band.patches.is_empty() { return List.filled(each_band.band.size(), Ending.unusable) }
      @endings_in(each_band.band, calibrated, kept)
    })
    .flatten()
}

fn Film.endings_in(self, band: Band, calibrated: Calibration, kept: KeptFrames) -> List<Ending> {
  spec last_ten = kept.all[max(kept.all.size - 10, 0)..]
  claim if succeeds { result.size == band.size() }

  // Each pixel is judged by its own counts and calibration, in just the last ten kept frames.
  claim every last: List<Exposure> {
    if succeeds and were_read_as(last_ten, last) {
      every at, ending in result {
        ending == faded.ending_of(
          plain_frame.frames_with(:too_dim, band.start + at, last, calibrated),
          plain_frame.frames_with(:usable, band.start + at, last, calibrated),
          last.size,
        )
      }
    }
  }

  var signal = List.filled(2 * band.size(), u8(0)), reference = List.filled(2 * band.size(), u8(0))
  var watch = Watch.new(band.size())
  for done, frame in kept.all.last_items(faded.judged_frames) {
    invariant watch.frames == done and watch.usable.size == band.size()
    invariant every last: List<Exposure> {
      if were_read_as(last_ten, last) {
        every at in 0..band.size() {
          watch.too_dim[at]
              == plain_frame.frames_with(:too_dim, band.start + at, last[..done], calibrated)
            and watch.usable[at]
              == plain_frame.frames_with(:usable, band.start + at, last[..done], calibrated)
        }
      }
    }

    @read(frame, band.start, band.end, edit signal, edit reference)
    watch.add(calibrated.beside(band, signal, reference))
  }

  watch.endings()
}

pub spec fn Recording.plain(self, exposure: Exposure) -> PlainFrame {
  PlainFrame { exposure, calibration: @calibration, left_out: @faded_pixels.left_out }
}

// Each band reaches `visit` through here, so that claims can say what it has.
inline fn show(lane: Size, _band: Band, raw: RawBand, visit: fn(Size, RawBand)) { visit(lane, raw) }

// Passes `visit` each band of each of the frames, with that frame's lane. The frames take turns, so
// that a band's calibration is fetched once for all of them.
pub fn Recording.scan(self, frames: Frames, visit: fn(Size, RawBand)) {
  claim before show(lane, band, shown, _) {
    every exposure: Exposure {
      if was_read_as(frames.start + lane, exposure) { @plain(exposure).has_at(band, shown) }
    }
  }

  size = 2 * min(bands_per_read * band_pixels, @shape().area())
  var signal = List.filled(size, u8(0)), reference = List.filled(size, u8(0))
  all = bands.covering(@shape().area())
  for first in 0..all.size by bands_per_read {
    few = all[first..min(first + bands_per_read, all.size)]
    (start, end) = (few[0].start, few[few.size - 1].end)
    for lane in 0..frames.size() {
      @film.read(frames.start + lane, start, end, edit signal, edit reference)
      for band in few {
        skipped = 2 * (band.start - start)

        show(lane, band, @calibration.beside(band, signal[skipped..], reference[skipped..]), visit)
      }
    }
  }
}

// Like `scan`, and also adds up each region. `pages` says where in the recording each lane's frame
// is. With `marked_only`, bands that have no regions aren't read.
pub fn Recording.add_up(
  self,
  frames: Frames,
  marked_only: Bool,
  pages: [Size],
  unfading: [F32],
  visit: fn(Size, RawBand),
) -> Block {
  require pages.size == frames.size(), unfading.size == frames.size()

  claim never uses files except [files.read]
  claim if succeeds {
    result.frames == frames and result.regions.value == @regions.all.value
  }

  // Each point counts its own region's pixels in its own frame, and adds up just the usable ones
  // that aren't left out.
  claim every lane, page in pages {
    every exposure: Exposure {
      if succeeds and was_read_as(page, exposure) {
        @plain(exposure).is_added_up_in(result, lane, @regions.labels, unfading[lane])
      }
    }
  }

  var raw = RawBands.new()
  for lane, factor in unfading { raw.unfading[lane] = factor }
  spec factors = raw.unfading
  var sums = Adder.new(@regions, frames)
  for done, marked in @regions.bands {
    invariant sums.bands_done == done
      and sums.frames() == frames
      and identical(sums.marked, @regions)
    invariant identical(raw.unfading, factors)
    invariant every lane, page in pages {
      every exposure: Exposure {
        if was_read_as(page, exposure) { @plain(exposure).is_begun_in(sums, lane, factors[lane]) }
      }
    }

    band = marked.band
    if not (marked_only and marked.patches.is_empty()) { @read_lanes(pages, band, edit raw, visit) }
    spec before = sums
    part = @calibration.of(band)
    left_out = @faded_pixels.left_out[band.start..band.end]
    spec view = View { raw, calibration: part, optics: @calibration.optics, left_out }
    sums.add(raw, part, @calibration.optics, left_out)
    prove every lane, page in pages {
      every exposure: Exposure {
        if was_read_as(page, exposure) { @plain(exposure).is_begun_in(sums, lane, factors[lane]) }
      }
    } by {
      @plain(exposure).adds_band(view, lane, before, sums)
    }
  }

  sums.finish()
}

// Reads one band of each page into its lane.
fn Recording.read_lanes(
  self,
  pages: [Size],
  band: Band,
  edit raw: RawBands,
  visit: fn(Size, RawBand),
) {
  require pages.size <= lanes

  claim before show(lane, place, shown, _) {
    lane < pages.size and place == band and every exposure: Exposure {
      if was_read_as(pages[lane], exposure) { @plain(exposure).has_at(band, shown) }
    }
  }

  claim every lane, page in pages {
    every exposure: Exposure {
      if succeeds and was_read_as(page, exposure) { exposure.is_in_lane(raw, lane, band) }
    }
  }

  for lane, page in pages {
    @film.read(
      page,
      band.start,
      band.end,
      edit raw.signal.lane(lane),
      edit raw.reference.lane(lane),
    )
    calibrated = @calibration.beside(band, raw.signal.lane(lane), raw.reference.lane(lane))
    show(lane, band, calibrated, visit)
  }
}

// Adds up each region in these frames, with no correction for fading, as if they were a recording
// of their own.
pub fn Recording.measure(self, chosen: [Size]) -> List<Block> {
  cores.map(Frames.covering(0, chosen.size), frames => {
    (pages, unfading) = (chosen[frames.start..frames.end], List.filled(frames.size(), F32(1)))
    @add_up(frames, marked_only: true, pages, unfading, (_, _) => {})
  })
}

// Some whole bands of a frame, which are read at once.
pub data Piece { start: Size, end: Size } where start < end, start % band_pixels == 0

pub fn Piece.size(self) -> Size { @end - @start }

pub fn Recording.pieces(self) -> List<Piece> {
  (area, size) = (@shape().area(), bands_per_read * band_pixels)
  List.filled_by(area.ceil_div(size), at => Piece {
    start: at * size,
    end: min((at + 1) * size, area),
  })
}

// Measures each pixel of a piece, even if it's unmarked or faded. The counts are read into the two
// buffers.
pub fn Recording.measure_piece(
  self,
  frame: Size,
  piece: Piece,
  unfading: F32,
  edit signal: [u8],
  edit reference: [u8],
  edit pixels: Measured,
) {
  require pixels.faults.size == piece.size()

  claim pixels.faults.size == piece.size()

  // Each pixel is judged by its own counts and calibration.
  claim every exposure: Exposure {
    if succeeds and was_read_as(frame, exposure) {
      every at, fault in pixels.faults {
        fault == measured.fault_of(@plain(exposure).pixel(piece.start + at), @calibration.optics)
      }
    }
  }

  @film.read(frame, piece.start, piece.end, edit signal, edit reference)
  for at in 0..piece.size().ceil_div(band_pixels) {
    invariant every exposure: Exposure {
      if exposure.is_in(signal, reference, piece.start, piece.end) {
        every pixel in 0..min(at * band_pixels, piece.size()) {
          pixels.faults[pixel]
            == measured.fault_of(@plain(exposure).pixel(piece.start + pixel), @calibration.optics)
        }
      }
    }

    done = at * band_pixels
    band = Band { start: piece.start + done, end: min(piece.start + done + band_pixels, piece.end) }
    pixels.put(done, @calibration.beside(band, signal[2 * done..], reference[2 * done..]), unfading)
  }
}
