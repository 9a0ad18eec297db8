// The `analyze` command, which measures every frame of a recording and saves the results.
import cores
import parallel
import ./activity { Trace }
import ./color_scale { Scale }
import ./fading { Fading }
import ./indexed_png
import ./output
import ./recording { Recording }
import ./reports { Summary }
import ./survey
import ./traces { Point }

// How many frames or traces each core gets before their results are collected.
const frames_per_core = 8
const traces_per_core = 16

pub fn run(folder: Path, out: Path) -> Summary {
  fish = recording.open(folder)
  frame_count = fish.frame_count()
  var by_region = measure_for_fit(fish)
  fading = Fading.new(
    fish.settings,
    frame_count,
    parallel.map(by_region, points => activity.samples_of(points)),
  )
  scale = fish.settings.colors else automatic_scale(fish, fading, by_region)
  corrections = List.filled_by(frame_count, frame => F64(fading.correction(frame)))
  for edit points in by_region {
    for frame, edit point in points { point.scale(corrections[frame]) }
  }

  var summary = Summary {}
  output.stream_folder(out, () => {
    found = add_frames(fish, fading, scale, replace(edit by_region, []))
    output.send("legend.svg", scale.legend().into_bytes())
    add_table(
      "traces.csv",
      reports.traces_header,
      found,
      trace => reports.trace_rows(trace, fish.settings),
    )
    add_table(
      "rises.csv",
      reports.rises_header,
      found,
      trace => reports.rise_rows(trace, fish.settings),
    )
    summary = reports.summarize(found, frame_count, fading)
    output.send("summary.txt", summary.file_text().into_bytes())
  })

  summary
}

// The first frames, in batches that keep all cores busy.
fn batches_of(frame_count: Size) -> List<List<Size>> {
  frames = List.filled_by(frame_count, frame => Size(frame))
  frames.chunks(frames_per_core * cores.count()).map(batch => copy batch[..])
}

// Returns each region's uncorrected point in every frame that the fading is fitted to. There are
// no such frames if the rates are given.
fn measure_for_fit(fish: Recording) -> List<List<Point>> {
  var by_region = List.filled(fish.regions.all.size, List<Point>())
  if fish.settings.fading is not none { return by_region }
  for edit points in by_region { points.reserve(fish.frame_count()) }
  for batch in batches_of(fish.settings.fitted_stretch(fish.frame_count())) {
    for points in cores.map(batch, frame => fish.measure(frame, 1.0, _ => {})) {
      for region, point in points { by_region[region].push(point) }
    }
  }

  by_region
}

// `known` has each region's uncorrected points in some of the first frames.
fn automatic_scale(fish: Recording, fading: Fading, known: [List<Point>]) -> Scale {
  frames = survey.spread_over(fish.frame_count())
  known_count = frames.count(frame => frame < known[0].size)
  var by_frame = frames[..known_count].map(frame => known.map(points => points[frame]))
  by_frame.append(cores.map(frames[known_count..], frame => fish.measure(frame, 1.0, _ => {})))

  var ratios = List<F64>()
  for at, points in by_frame {
    correction = F64(fading.correction(frames[at]))
    ratios.append(points.filter_map(point => (try point.estimate()).ratio * correction))
  }

  Scale.covering(ratios)
}

// `points` is empty if they were known already.
data DrawnFrame { points: List<Point>, png: List<u8> }

// Each row is measured, added up, colored and compressed while it's still in the cache. Adding up
// is the slowest of those steps, so it isn't done twice.
fn draw_frame(
  fish: Recording,
  frame: Size,
  fading: Fading,
  scale: Scale,
  is_known: Bool,
) -> DrawnFrame {
  var picture =
    indexed_png.Encoder.new(fish.shape().width, fish.shape().height, color_scale.palette)
  var pixels = List.filled(fish.shape().width, u8(0))
  points = fish.measure(frame, fading.correction(frame), row => {
    scale.paint(row, edit pixels)
    picture.add(pixels)
  }, adds_up: not is_known)

  DrawnFrame { points, png: picture.finish() }
}

// Saves every frame's picture, and returns the traces. `by_region` has their first points.
fn add_frames(
  fish: Recording,
  fading: Fading,
  scale: Scale,
  take by_region: List<List<Point>>,
) -> List<Trace> {
  known_count = by_region[0].size
  for batch in batches_of(fish.frame_count()) {
    results = cores.map(batch, frame => {
      drawn = draw_frame(fish, frame, fading, scale, frame < known_count)
      output.send("frames/{frame.zero_pad(6)}.png", drawn.png)
      drawn.points
    })

    for points in results {
      for region, point in points { by_region[region].push(point) }
    }
  }

  var found = List<Trace>()
  for region, points in take by_region {
    found.push(Trace.new(fish.regions.all[region], points, fish.settings.rise))
  }

  found
}

fn add_table(name: Str, header: Str, found: [Trace], rows: pure fn(Trace) -> Text) {
  output.send(name, copy header.bytes)
  for batch in found.chunks(traces_per_core * cores.count()) {
    for text in take parallel.map(batch, rows) { output.send(name, text.into_bytes()) }
  }
}
