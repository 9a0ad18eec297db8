import ./bands { Position }
import ./ratios { BandCalibration, Channel, Optics }
import ./series { Sample }
import ./tally { Batch, RawBands }

table Kind     | lighting: F32 {
  usable       | 1.0
  saturated    | 1.0
  too_dim      | 1.0
  uncalibrated | 0.0
  faded        | 1.0
}

type Doublings = Int where 4 <= it <= 7

// References are powers of two, so that ratios are exact.
data Pixel { kind: Kind = :usable, ratio: u8, doublings: Doublings = 4 }

fn Pixel.counts(self) -> (u16, u16) {
  reference = u16(1 << @doublings)
  match @kind {
    :saturated => (65_535, reference)
    :too_dim => (@ratio, 0)
    :usable | :uncalibrated | :faded => (reference * @ratio, reference)
  }
}

const camera = Channel {
  saturation: 65_535,
  leakage: 0.0,
  counts_per_electron: 0.0,
  dark_variance: 16.0,
}

const optics = Optics {
  signal: camera,
  reference: Channel { ..camera, dark_variance: 0.0 },
  min_reference: 9.0,
}

// One region, which has the same pixels in each frame.
fn block_of(frames: Frames, pixels: [Pixel], unfading: F32 = 1.0) -> Block {
  var raw = RawBands { ..RawBands.new(), unfading: [unfading; lanes] }
  for lane in 0..frames.size() {
    for at, pixel in pixels {
      raw.signal.lane(lane).store_le16(2 * at, pixel.counts().0)
      raw.reference.lane(lane).store_le16(2 * at, pixel.counts().1)
    }
  }

  offsets = List.filled(pixels.size, F32(0))
  lighting = pixels.map(pixel => pixel.kind.lighting)
  calibration = BandCalibration { signal_offsets: offsets, reference_offsets: offsets, lighting }
  var found = Tally.new(), batch = Batch.new()
  var block = Block.new(frames, Frozen.of([Region { label: 1, area: pixels.size }]))
  positions = List.filled_by(pixels.size, at => Position(at))
  left_out = pixels.map(pixel => pixel.kind is :faded)
  found.add(positions, raw, calibration, optics, left_out, edit batch)
  block.put(0, found)
  block
}

fn points_of(blocks: [Block]) -> Points {
  Points.of(blocks, 0, KeptFrames.new(blocks.last()?.frames.end else 0))
}

fn Points.counts_at(self, frame: Size) -> Counts {
  (@spans.first_where(span => span.start <= frame < span.end) else panic("no span has it")).counts
}

const first_frame = Frames { start: 0, end: 1 }

type Pixels = List<Pixel> where it.size > 0

test "a point weights its pixels by their reference" {
  dim = Pixel { ratio: 8 }
  pixels = [Pixel { ratio: 1, doublings: 6 }, Pixel { kind: :saturated, ratio: 9 }, dim, dim, dim]
  expect points_of([block_of(first_frame, pixels)]).series.samples()
    == [Sample { frame: 0, ratio: 4.0, uncertainty: 8.0 / 112.0 }]
}

test "a point counts exactly its region's pixels of each kind" (pixels: Pixels) {
  points = points_of([block_of(first_frame, pixels)])
  expect points.series.size() == Int(pixels.any(pixel => pixel.kind is :usable))
  expect points.counts_at(0) == Counts {
    used: pixels.count(pixel => pixel.kind is :usable),
    saturated: pixels.count(pixel => pixel.kind is :saturated),
    too_dim: pixels.count(pixel => pixel.kind is :too_dim),
    uncalibrated: pixels.count(pixel => pixel.kind is :uncalibrated),
    faded: pixels.count(pixel => pixel.kind is :faded),
  }
}

test "blocks join into one trace, without the frames that used no pixels" {
  (lit, dark) =
    (List.filled(300, Pixel { ratio: 2 }), List.filled(300, Pixel { kind: :too_dim, ratio: 2 }))
  frames = Frames.covering(0, 7, 3)
  points =
    points_of([block_of(frames[0], lit), block_of(frames[1], dark), block_of(frames[2], lit)])
  expect points.series.frames == [0, 1, 2, 6] and points.series.ratios == List.filled(4, 2.0)
  expect points.counts_at(5) == Counts { too_dim: 300 }
    and points.counts_at(6) == Counts { used: 300 }
}

test "nothing that a hidden pixel holds can change a point" (pixels: Pixels) {
  usable = pixels.filter(pixel => pixel.kind is :usable)
  expect block_of(first_frame, pixels).sums == block_of(first_frame, usable).sums
}

test "scaling a point is the same as scaling its pixels" (pixels: Pixels) {
  var block = block_of(first_frame, pixels)
  block.scale(_ => 1.5)
  expect points_of([block]) == points_of([block_of(first_frame, pixels, 1.5)])
}
