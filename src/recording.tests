import random
import system { FakeDisk }
import ./fixtures { Scene, Truth }
import ./problem { Problem }

with Fs, Disk, FileInfo, FileControl = FakeDisk.new()

fn save(scene: Scene) {
  io.make_folders("fish")
  for (name, bytes) in scene.files() { io.save("fish/{name}", bytes) }
}

// Returns why a good recording is refused once one of its files is replaced.
fn refusal(name: Str, bytes: [u8]) -> Text {
  save(Scene { width: 2, labels: [1, 0], signal: [[300, 300]], reference: [[500, 500]] })
  io.save("fish/{name}", bytes)
  _ = open("fish") catch Problem(found) { return "{found}" }
  "accepted"
}

test "files that don't belong together are refused by name" {
  expect refusal("reference.tif", fixtures.stack(2, [[1, 1], [1, 1]]))
    == "fish/reference.tif: it has 2 frames, but the signal has 1"
  expect refusal("regions.tif", fixtures.stack(2, [[0, 0]]))
    == "fish/regions.tif: it marks no regions"
  expect refusal("regions.tif", fixtures.stack(2, [[1, 1], [1, 1]])).contains("single image")
  for name in [
    "reference", "regions", "signal_dark", "reference_dark", "signal_flat", "reference_flat",
  ] {
    expect refusal("{name}.tif", fixtures.stack(1, [[1, 1]]))
      == "fish/{name}.tif: it's 1 x 2, but the signal is 2 x 1"
  }
}

test "any of a recording's images is refused if it's an OME hyperstack" {
  name = each(
    "signal",
    "reference",
    "regions",
    "signal_dark",
    "reference_dark",
    "signal_flat",
    "reference_flat",
  )
  file = fixtures.described(fixtures.stack(2, [[1, 1], [1, 1]]), fixtures.ome_description(2, 1, 1))
  expect refusal("{name}.tif", file).starts_with("fish/{name}.tif: it's a hyperstack")
}

// Counts that crowd the edges of dimness and saturation.
fn any_frame(edit rng: random.Rng, area: Size) -> List<u16> {
  List.filled_by(area, _ => u16(match rng.below(4) {
    0 => rng.between(148, 154)
    1 => rng.between(4093, 4096)
    else => rng.below(4096)
  }))
}

// Works out every point straight from the files' pixels.
fn expect_plain_points(seed: Int, width: Size, height: Size, frames: Size) {
  var rng = random.new(seed)
  area = width * height
  labels = List.filled_by(area, at => u16(if at == 0 { 5 } else { 5 * rng.below(4) }))
  signal = List.filled_by(frames, _ => any_frame(edit rng, area))
  reference = List.filled_by(frames, _ => any_frame(edit rng, area))
  dark = List.filled_by(area, _ => u16(fixtures.offset + rng.below(3)))
  save(Scene { width, labels, signal, reference })
  io.save("fish/reference_dark.tif", fixtures.stack(width, [dark]))
  io.save("fish/reference_flat.tif", fixtures.stack(width, [dark.map(offset => offset + 1900)]))

  truths = List.filled_by(frames, frame => List.filled_by(area, at => {
    (green, red) = (Int(signal[frame][at]), Int(reference[frame][at]))
    if green >= 4095 or red >= 4095 { return Truth.saturated }
    if red < dark[at] + 50 { return Truth.too_dim }
    Truth.usable(F64(green - fixtures.offset), F64(red - dark[at]))
  }))

  left_out = fixtures.left_out(truths, labels)
  fish = open("fish")
  blocks = fish.measure(List.filled_by(frames, frame => Size(frame)))
  for region in 0..fish.regions.all.size {
    points = traces.Points.of(blocks, region, fish.kept)
    for frame in 0..frames {
      [span] = points.spans.filter(found => found.start <= frame < found.end)
        else panic("a frame is in one span")
      point = span.counts
      var used = 0, saturated = 0, too_dim = 0, faded_count = 0, green = 0.0, red = 0.0
      for at, label in labels {
        if label != fish.regions.all[region].label { continue }
        match truths[frame][at] {
          :saturated => saturated += 1
          :too_dim => too_dim += 1
          :uncalibrated => panic("it's evenly lit")
          :usable(_, _) if left_out[at] => faded_count += 1
          :usable(own_green, own_red) => {
            used += 1
            green += own_green
            red += own_red
          }
        }
      }

      expect point == tally.Counts { used, saturated, too_dim, faded: faded_count }
      if points.series.samples().first_where(sample => sample.frame == frame) is some(found) {
        expect found.ratio.is_near(green / red, 1e-5)
      }
    }
  }
}

type Small = Int where 1 <= it <= 12

test "points use exactly the pixels that are not saturated, dim or faded" (
  seed: u32,
  width: Small,
  height: Small,
) {
  expect_plain_points(seed, width, height, 2)
}

type FrameCount = Int where 1 <= it <= 20

test "a region keeps its faded pixels just when it has no other usable one at the end" (
  seed: u32,
  frames: FrameCount,
) {
  (scene, truths) = fixtures.flickering(seed, frames)
  save(scene)
  fish = open("fish")
  for region in fish.regions.all.value {
    expect fish.faded_pixels.are_kept_by(region.label)
      == fixtures.keeps_faded(truths, scene.labels, region.label)
  }
}

test "faded pixels are judged as if the skipped frames had been cut out" (
  seed: u32,
  frames: FrameCount,
) {
  (scene, truths) = fixtures.flickering(seed, frames)
  var rng = random.new(seed), kept = List<List<Truth>>(), spans = List<(Int, Int)>()
  spared = rng.below(frames)
  for frame, pixels in truths {
    if frame == spared or rng.chance(0.7) { kept.push(pixels) } else { spans.push((frame, frame)) }
  }

  save(Scene { ..scene, more_settings: fixtures.skip_frames(spans) })
  fish = open("fish")
  left_out = fixtures.left_out(kept, scene.labels)
  for at, label in scene.labels {
    if label == 0 { continue }
    expect fish.faded_pixels.left_out[at] == left_out[at]
    expect fish.faded_pixels.are_kept_by(label) == fixtures.keeps_faded(kept, scene.labels, label)
  }
}

test "a frame of several bands is measured whole" {
  expect_plain_points(1, 1001, 2 * band_pixels / 1001 + 3, 1)
}

test "frames that fill several blocks are each measured" {
  expect_plain_points(1, 5, 3, 2 * lanes + 1)
}
