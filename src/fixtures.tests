// Small recordings for tests.
import json { Json }
import random
import ./tiff { Shape }
import ./tiff_writer

pub const offset = 100

pub data Camera is Json {
  saturation: Int,
  electrons_per_count: F64,
  read_noise: F64,
  leakage: F64 = 0.0,
}

// The settings that every recording needs.
pub data Microscope { frame_seconds: F64, min_reference: Int, signal: Camera, reference: Camera }

// Both colors have the same camera.
pub fn Microscope.new(frame_seconds: F64, min_reference: Int, camera: Camera) -> Microscope {
  Microscope { frame_seconds, min_reference, signal: camera, reference: camera }
}

pub const twelve_bit = Microscope(frame_seconds: 0.5, min_reference: 50, camera: Camera {
  saturation: 4095,
  electrons_per_count: 1.0,
  read_noise: 2.0,
})

// For counts in the tens of thousands, whose noise is too small to matter.
pub const bright = Microscope(frame_seconds: 1.0, min_reference: 4000, camera: Camera {
  saturation: 32_000,
  electrons_per_count: 10.0,
  read_noise: 1.0,
})

// The text of settings.json. Each setting in `more` ends with a comma.
pub fn settings_with(more: Str = "", microscope: Microscope = twelve_bit) -> Text {
  Microscope { frame_seconds, min_reference, signal, reference } = microscope
  cameras = "\"signal\": {json.encode(signal)}, \"reference\": {json.encode(reference)}"
  "\{{more} \"frame_seconds\": {frame_seconds}, \"min_reference\": {min_reference}, {cameras}}"
}

// Fading at these rates a second.
pub fn given_fading(signal: F64, reference: F64) -> Text {
  "\"fading\": \{\"signal_per_second\": {signal}, \"reference_per_second\": {reference}},"
}

pub const no_fading = given_fading(0.0, 0.0)

// Each span is a first and a last frame.
pub fn skip_frames(spans: [(Int, Int)]) -> Text {
  listed = spans.map(((first, last)) => "\{\"first\": {first}, \"last\": {last}}")
  "\"skip_frames\": [{listed.join(", ")}],"
}

pub fn stack(width: Int, pages: [List<u16>]) -> List<u8> {
  var file = List<u8>()
  shape = Shape { width, height: pages[0].size / width }
  tiff_writer.write(shape, pages.size, page => pages[page], bytes => file.extend(bytes))
  file
}

// Adds a description to a stack's first page, after any that it has.
pub fn described(take file: List<u8>, description: Str) -> List<u8> {
  directory = Int(file.load_le32(4))
  count = file.load_le16(directory)
  entries = copy file[directory + 2..directory + 2 + 12 * Int(count)]
  next = file.load_le32(directory + 2 + entries.size)
  text_start = file.size
  file.extend(description.pad_end(4))
  file.push(0)
  text_size = file.size - text_start
  file.store_le32(4, u32(file.size))
  file.put_le16(count + 1)
  file += entries
  for field in [270, 2] { file.put_le16(u16(field)) }
  for field in [text_size, text_start, Int(next)] { file.put_le32(u32(field)) }
  file
}

// ImageJ's layout for a large stack, in which the other pages directly follow the only one that's
// described.
pub fn large_stack(width: Int, pages: [List<u16>]) -> List<u8> {
  var file = stack(width, [pages[0]])
  directory = Int(file.load_le32(4))
  entries = List.filled_by(Int(file.load_le16(directory)), at => directory + 2 + 12 * at)
  strip_offsets =
    entries.first_where(entry => file.load_le16(entry) == 273) else panic("it has one")
  file.store_le32(strip_offsets + 8, u32(file.size))
  for count in pages.flatten() { file.put_le16(count) }
  file
}

pub fn ome_description(colors: Int, planes: Int, times: Int) -> Text {
  `<?xml version="1.0" encoding="UTF-8"?>`
    + `<OME xmlns="http://www.openmicroscopy.org/Schemas/OME/2016-06"><Image ID="Image:0">`
    + `<Pixels DimensionOrder="XYCZT" ID="Pixels:0" PhysicalSizeZ="1" `
    + "SizeC=\"{colors}\" SizeT=\"{times}\" SizeX=\"2\" SizeY=\"1\" SizeZ=\"{planes}\" "
    + `Type="uint16"><TiffData/></Pixels></Image></OME>`
}

// Unless it's given dark frames and flats, a recording is evenly lit.
pub data Scene {
  width: Int,
  labels: List<u16>,
  signal: List<List<u16>>,
  reference: List<List<u16>>,
  microscope: Microscope = twelve_bit,
  more_settings: Text = "",
  signal_dark: List<u16>? = none,
  reference_dark: List<u16>? = none,
  signal_flat: List<u16>? = none,
  reference_flat: List<u16>? = none,
}

pub fn Scene.files(self) -> List<(Text, List<u8>)> {
  dark = List.filled(@labels.size, u16(offset))
  even = List.filled(@labels.size, u16(2000))
  [
    ("settings.json", settings_with(@more_settings, @microscope).into_bytes()),
    ("signal.tif", stack(@width, @signal)),
    ("reference.tif", stack(@width, @reference)),
    ("regions.tif", stack(@width, [@labels])),
    ("signal_dark.tif", stack(@width, [@signal_dark else dark])),
    ("reference_dark.tif", stack(@width, [@reference_dark else dark])),
    ("signal_flat.tif", stack(@width, [@signal_flat else even])),
    ("reference_flat.tif", stack(@width, [@reference_flat else even])),
  ]
}

// A pixel's signal and reference, in counts above the offset.
pub type Light = (F64, F64)

// Films a row of pixels. `light` gets a pixel's position and a frame. With `is_noisy`, each camera
// adds the noise that its settings state.
pub fn film_row(
  labels: [u16],
  frames: Size,
  more_settings: Str = "",
  microscope: Microscope = bright,
  is_noisy: Bool = false,
  light: fn(Int, Int) -> Light,
) -> Scene {
  var rng = random.new(1)
  lights = List.filled_by(frames, frame => List.filled_by(labels.size, at => light(at, frame)))
  signal = lights.map(row => row.map(pixel => microscope.signal.count(pixel.0, is_noisy, edit rng)))
  reference =
    lights.map(row => row.map(pixel => microscope.reference.count(pixel.1, is_noisy, edit rng)))
  Scene { width: labels.size, labels, signal, reference, microscope, more_settings }
}

fn Camera.count(self, light: F64, is_noisy: Bool, edit rng: random.Rng) -> u16 {
  noise = if is_noisy {
    (light / @electrons_per_count + @read_noise * @read_noise).sqrt() * rng.normal()
  } else {
    0.0
  }

  u16(offset + (light + noise).round().to_int_clamped())
}

// What a pixel should be taken for, with a usable one's counts due to each marker.
pub type Truth = usable(signal: F64, reference: F64) | saturated | too_dim | uncalibrated

// The plain version of the rule on faded pixels. `truths` has each frame's pixels.
fn has_faded(truths: [List<Truth>], at: Size) -> Bool {
  last = truths.last_items(10)
  2 * last.count(frame => frame[at] is :too_dim) > last.size
}

pub fn keeps_faded(truths: [List<Truth>], labels: [u16], label: u16) -> Bool {
  own = List.filled_by(labels.size, at => Size(at)).filter(at => labels[at] == label)
  others = own.filter(at => not has_faded(truths, at))
  others.size < own.size
    and not others.any(at => truths.last_items(10).any(frame => frame[at] is :usable(_, _)))
}

// Whether each pixel is left out of its region.
pub fn left_out(truths: [List<Truth>], labels: [u16]) -> List<Bool> {
  keepers = Set.of(labels).keys().filter(label => keeps_faded(truths, labels, label))
  List.filled_by(labels.size, at => has_faded(truths, at) and not keepers.has(labels[at]))
}

// A row of small regions, whose pixels each have their own chances of being dim and saturated.
pub fn flickering(seed: Int, frames: Size) -> (Scene, List<List<Truth>>) {
  var rng = random.new(seed)
  labels = List.filled_by(24, at => u16(if at == 0 { 65_535 } else { rng.below(10) }))
  chances = labels.map(_ => (F64(rng.below(5)) / 4.0, [0.0, 0.0, 0.3, 1.0][rng.below(4)]))
  is_lit = List.filled_by(labels.size, at => at == 0 or rng.chance(0.9))
  flat = is_lit.map(lit => u16(if lit { 2000 } else { offset }))
  var scene = Scene {
    width: labels.size,
    labels,
    signal: List.filled(frames, []),
    reference: List.filled(frames, []),
    signal_flat: flat,
    reference_flat: flat,
  }

  var truths = List.filled(frames, List<Truth>())
  for frame in 0..frames {
    for at, (dim, saturated) in chances {
      signal = if rng.chance(saturated) { 4000 } else { rng.between(100, 3000) }
      reference = if rng.chance(dim) { 49 } else { 50 + rng.below(2) * rng.below(1000) }
      scene.signal[frame].push(u16(offset + signal))
      scene.reference[frame].push(u16(offset + reference))
      truths[frame].push(
        if signal == 4000 {
          :saturated
        } else if not is_lit[at] {
          :uncalibrated
        } else if reference == 49 {
          :too_dim
        } else {
          :usable(F64(signal), F64(reference))
        }
      )
    }
  }

  (scene, truths)
}

// The program has its own way to color each kind of stretch.
type Stretch = dark | lit | faulty

// A recording in which no two bands have the same offsets, lighting or faults, with each pixel's
// truth in each frame. Its regions come and go, and some have a whole band between two pixels.
pub fn uneven(seed: Int, width: Size, height: Size, frames: Size) -> (Scene, List<List<Truth>>) {
  var rng = random.new(seed)
  area = width * height
  stretches = List.filled_by(area / 200 + 1, _ => (Stretch.all[rng.below(3)], rng.below(500)))
  dark = List.filled_by(area, at => u16(stretches[at / 200].1 + rng.below(3)))
  light = List.filled_by(area, at => {
    if stretches[at / 200].0 is :faulty and rng.chance(0.02) { 0 } else { rng.between(1000, 3000) }
  })

  var scene = Scene {
    width,
    labels: List.filled_by(area, at => u16(match rng.below(4) {
      _ if at % 17_000 < 2 => 1 + at % 17_000
      0 => 0
      1 => 3
      else => 1000 - at / 3000
    })),
    signal: List.filled(frames, []),
    reference: List.filled(frames, []),
    signal_dark: dark,
    reference_dark: dark,
    signal_flat: List.filled_by(area, at => dark[at] + u16(light[at])),
    reference_flat: dark.map(count => count + 2000),
  }

  average_light = F64(light.sum()) / F64(area)
  var truths = List.filled(frames, List<Truth>())
  for frame in 0..frames {
    for at, unlit in dark {
      (signal, reference) = match stretches[at / 200].0 {
        :dark => (rng.below(50), rng.below(if rng.chance(0.02) { 100 } else { 45 }))
        :lit => (rng.below(300), rng.between(40, 300))
        :faulty => (rng.below(4000), rng.below(4000))
      }

      scene.signal[frame].push(unlit + u16(signal))
      scene.reference[frame].push(unlit + u16(reference))
      truths[frame].push(
        if unlit + max(signal, reference) >= 4095 {
          :saturated
        } else if light[at] == 0 {
          :uncalibrated
        } else if reference < 50 {
          :too_dim
        } else {
          :usable(F64(signal) * average_light / F64(light[at]), F64(reference))
        }
      )
    }
  }

  (scene, truths)
}
