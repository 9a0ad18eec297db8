// Draws frames. Each band is colored and encoded while it's in the cache.
import cores
import ./color_scale { Scale }
import ./fading { Fading }
import ./indexed_png { Encoder }
import ./ratios { Optics, RawBand }
import ./recording { Recording }
import ./traces { Block, Frames }

// More would share each fetch of the calibration, but their unfinished pictures take memory.
pub const frames_together = 8

pub data Picture { frame: Size, png: List<u8> }

pub fn draw(fish: Recording, frames: Frames, fading: Fading, scale: Scale) -> List<Picture> {
  var easel = Easel.new(fish, frames, fading, scale)
  fish.scan(frames, (lane, band) => easel.add(lane, band))
  easel.finish()
}

// Also returns the frames' corrected sums, from the same reading.
pub fn draw_and_measure(
  fish: Recording,
  frames: Frames,
  fading: Fading,
  scale: Scale,
) -> (List<Picture>, Block) {
  var easel = Easel.new(fish, frames, fading, scale)
  block = fish.add_up(
    frames,
    marked_only: false,
    frame => frame,
    frame => fading.correction(frame),
    (lane, band) => easel.add(lane, band),
  )

  (easel.finish(), block)
}

// A short recording has smaller groups, so that every core gets one.
pub fn groups(start: Size, end: Size, max_size: Size) -> List<Frames> {
  Frames.covering(start, end, (end - start).ceil_div(cores.count()).clamp(1, max_size))
}

// The unfinished pictures of some frames.
type Easel {
  frames: Frames,
  optics: Optics,
  scale: Scale,
  unfading: List<F32>,
  encoders: List<Encoder>,
  pixels: List<u8> = [],
}

fn Easel.new(fish: Recording, frames: Frames, fading: Fading, scale: Scale) -> Easel {
  shape = fish.shape()
  Easel {
    frames,
    optics: fish.calibration.optics,
    scale,
    unfading: List.filled_by(frames.size(), lane => fading.correction(frames.start + lane)),
    encoders: List.filled_by(
      frames.size(),
      _ => Encoder.new(shape.width, shape.height, color_scale.palette),
    ),
  }
}

fn Easel.add(edit self, lane: Size, band: RawBand) {
  @pixels.grow_to(band.size(), 0)
  @scale.paint(band, @optics, @unfading[lane], edit @pixels[..band.size()])
  @encoders[lane].add(@pixels[..band.size()])
}

fn Easel.finish(take self) -> List<Picture> {
  var finished = List<Picture>()
  for lane, encoder in take @encoders {
    finished.push(Picture { frame: @frames.start + lane, png: encoder.finish() })
  }

  finished
}
