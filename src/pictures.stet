// Draws frames. Each band is colored and encoded while it's in the cache.
import cores
import ./color_scale { Scale }
import ./fading { Fading }
import ./indexed_png { Encoder }
import ./ratios { RawBand }
import ./recording { Recording }
import ./traces { Block, Frames }

// More would share each fetch of the calibration, but their unfinished pictures take memory.
pub const frames_together = 8

// A short recording has smaller groups, so that every core gets one.
pub fn groups(start: Size, end: Size, max_size: Size) -> List<Frames> {
  Frames.covering(start, end, (end - start).ceil_div(cores.count()).clamp(1, max_size))
}

// The unfinished pictures of some frames.
pub type Easel {
  frames: Frames,
  scale: Scale,
  unfading: List<F32>,
  encoders: List<Encoder>,
  pixels: List<u8> = [],
}

pub fn Easel.new(
  fish: Recording,
  frames: Frames,
  fading: Fading,
  scale: Scale,
  take spare: List<List<u8>>,
) -> Easel {
  shape = fish.shape()
  Easel {
    frames,
    scale,
    unfading: List.filled_by(frames.size(), lane => fading.correction(frames.start + lane)),
    encoders: List.filled_by(
      frames.size(),
      _ => Encoder.new(shape.width, shape.height, color_scale.palette, spare.pop() else []),
    ),
  }
}

pub fn Easel.draw(take self, fish: Recording) -> List<List<u8>> {
  frames = @frames
  fish.scan(frames, (lane, band) => @add(lane, band))
  @finish()
}

// Also returns the frames' corrected sums, from the same reading.
pub fn Easel.draw_and_measure(take self, fish: Recording) -> (List<List<u8>>, Block) {
  (frames, unfading) = (@frames, copy @unfading)
  pages = List.filled_by(frames.size(), lane => Size(frames.start + lane))
  block = fish.add_up(frames, marked_only: false, pages, unfading, (lane, band) => @add(lane, band))
  (@finish(), block)
}

fn Easel.add(edit self, lane: Size, band: RawBand) {
  claim before Encoder.add(_, pixels) { color_scale.shows_just_usable(pixels, band) }

  @pixels.grow_to(band.size(), 0)
  @scale.paint(band, @unfading[lane], edit @pixels[..band.size()])
  @encoders[lane].add(@pixels[..band.size()])
}

fn Easel.finish(take self) -> List<List<u8>> {
  var files = List<List<u8>>()
  for encoder in take @encoders { files.push(encoder.finish()) }
  files
}
