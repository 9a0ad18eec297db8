// Draws frames and sends their pictures. Each band is colored and encoded while it's in the cache.
import cores
import ./color_scale { Scale }
import ./fading { Fading }
import ./indexed_png { Encoder }
import ./output
import ./ratios { Optics, RawBand }
import ./recording { Recording }
import ./tally { lanes }
import ./traces { Block, Frames }

// More would share each fetch of the calibration, but their unfinished pictures take memory.
const frames_together = 4

// Draws the first `count` frames.
pub fn draw(fish: Recording, count: Size, fading: Fading, scale: Scale) {
  _ = cores.map(groups(0, count, frames_together), frames => {
    var easel = Easel.new(fish, frames, fading, scale)
    fish.scan(frames, (lane, band) => easel.add(lane, band))
    easel.send()
  })
}

// Draws the frames from `start` on, and returns their corrected sums from the same reading.
pub fn draw_and_measure(fish: Recording, start: Size, fading: Fading, scale: Scale) -> List<Block> {
  cores.map(groups(start, fish.frame_count(), lanes), frames => {
    var easel = Easel.new(fish, frames, fading, scale)
    block = fish.add_up(
      frames,
      marked_only: false,
      frame => frame,
      frame => fading.correction(frame),
      (lane, band) => easel.add(lane, band),
    )
    easel.send()
    block
  })
}

// A short recording has smaller groups, so that every core gets one.
fn groups(start: Size, end: Size, max_size: Size) -> List<Frames> {
  Frames.covering(start, end, (end - start).ceil_div(cores.count()).clamp(1, max_size))
}

// The unfinished pictures of some frames.
type Easel {
  frames: Frames,
  optics: Optics,
  scale: Scale,
  unfading: List<F32>,
  encoders: List<Encoder>,
  pixels: List<u8> = [],
}

fn Easel.new(fish: Recording, frames: Frames, fading: Fading, scale: Scale) -> Easel {
  shape = fish.shape()
  Easel {
    frames,
    optics: fish.calibration.optics,
    scale,
    unfading: List.filled_by(frames.size(), lane => fading.correction(frames.start + lane)),
    encoders: List.filled_by(
      frames.size(),
      _ => Encoder.new(shape.width, shape.height, color_scale.palette),
    ),
  }
}

fn Easel.add(edit self, lane: Size, band: RawBand) {
  @pixels.grow_to(band.size(), 0)
  @scale.paint(band, @optics, @unfading[lane], edit @pixels[..band.size()])
  @encoders[lane].add(@pixels[..band.size()])
}

fn Easel.send(take self) {
  for lane, encoder in take @encoders {
    output.send("frames/{(@frames.start + lane).zero_pad(6)}.png", encoder.finish())
  }
}
