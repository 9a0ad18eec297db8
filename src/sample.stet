// The `sample` command, which films the larva through a microscope with every fault that `analyze`
// corrects. It gives people something to try, and the tests a recording whose truth is known.
import file_trees { TreeWriter }
import json
import random { Rng }
import ./experiment { ChannelSettings, FadingRates, Settings }
import ./larva { Tissue }
import ./output
import ./tiff { Shape }
import ./tiff_writer

pub type Width = Int where 48 <= it <= 4096  // Every cell has pixels, and each file is under 4 GB.

const camera = ChannelSettings { saturation: 4095, electrons_per_count: 2.0 }
const read_noise = 2.0
const counts_per_density = 1000.0
const flat_counts = 3000.0
const calibration_frames = 8

// The fading is left out of the settings, for `analyze` to fit.
const fading = FadingRates { signal_per_second: 0.004, reference_per_second: 0.02 }

const settings = Settings {
  frame_seconds: 0.2,
  min_reference: 60.0,
  signal: ChannelSettings { ..camera, leakage: 0.0625 },
  reference: ChannelSettings { ..camera, leakage: 0.125 },
}

// Each color's lamp is brightest at its own place along the fish.
table Marker | beam_x: F64 | offset: F64 {
  signal     | 0.35        | 100.0
  reference  | 0.65        | 120.0
}

data Pixel { x: F64, y: F64, extra_offset: F64, tissue: Tissue }

fn Pixel.lighting(self, marker: Marker) -> F64 { 1.0 - (@x - marker.beam_x).powi(2) - @y.powi(2) }

// The light in a marker's channel, including what leaks from the other marker.
fn Pixel.light(self, marker: Marker, frame: Int) -> F64 {
  seconds = settings.seconds_at(frame)
  glow = counts_per_density * @tissue.density
  signal =
    glow * @tissue.ratio(frame) * @lighting(:signal) * (-fading.signal_per_second * seconds).exp()
  reference = glow * @lighting(:reference) * (-fading.reference_per_second * seconds).exp()
  match marker {
    :signal => signal + F64(settings.signal.leakage) * reference
    :reference => reference + F64(settings.reference.leakage) * signal
  }
}

type Sensor { shape: Shape, pixels: List<Pixel>, rng: Rng }

fn Sensor.new(width: Width) -> Sensor {
  shape = Shape { width, height: width / 2 }
  var rng = random.new(1)
  pixels = List.filled_by(shape.area(), at => {
    x = (F64(at % width) + 0.5) / F64(width)
    y = (F64(at / width) + 0.5) / F64(width) - 0.25
    Pixel { x, y, extra_offset: 10.0 * rng.float(), tissue: larva.tissue_at(x, y) }
  })

  Sensor { shape, pixels, rng }
}

fn Sensor.expose(edit self, marker: Marker, light_at: fn(Pixel) -> F64) -> List<u16> {
  var counts = List<u16>()
  for pixel in @pixels {
    light = light_at(pixel)
    noise = (light / camera.electrons_per_count + read_noise * read_noise).sqrt() * @rng.normal()
    count = marker.offset + pixel.extra_offset + light + noise
    counts.push(u16(count.round().to_int_clamped(0, camera.saturation)))
  }

  counts
}

pub fn save(folder: Path, width: Width) {
  var sensor = Sensor.new(width)
  shape = sensor.shape
  output.save_folder(folder, (edit tree) => {
    tree.add_file(experiment.file_name, add => add(json.pretty(json.encode(settings))))
    add_stack(edit tree, "regions", shape, 1, _ => sensor.pixels.map(pixel => pixel.tissue.label()))
    for marker in Marker.all {
      add_stack(edit tree, marker.name, shape, larva.frame_count, frame => {
        sensor.expose(marker, pixel => pixel.light(marker, frame))
      })

      add_stack(edit tree, "{marker.name}_dark", shape, calibration_frames, _ => {
        sensor.expose(marker, _ => 0.0)
      })

      add_stack(edit tree, "{marker.name}_flat", shape, calibration_frames, _ => {
        sensor.expose(marker, pixel => flat_counts * pixel.lighting(marker))
      })
    }
  })
}

fn add_stack(
  edit tree: TreeWriter,
  name: Str,
  shape: Shape,
  pages: Size,
  page: fn(Size) -> List<u16>,
) {
  tree.add_file("{name}.tif", add => tiff_writer.write(shape, pages, page, add))
}
