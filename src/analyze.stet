// The `analyze` command, which measures every frame of a recording and saves the results.
import cores
import file_trees { TreeWriter }
import ./activity { Trace }
import ./color_scale { Scale }
import ./fading { Fading }
import ./indexed_png
import ./output
import ./recording { Recording }
import ./reports { Summary }
import ./rises { Sample }
import ./traces { Point }

// How many frames each core gets before their results are collected.
const frames_per_core = 8

// How many frames a first look at the recording measures.
const survey_frames = 100

// How many of the first frames a fit of the fading measures without a gap.
const opening_frames = 12

pub fn run(folder: Path, out: Path) -> Summary {
  fish = recording.open(folder)
  frame_count = fish.frame_count()
  overview = survey(fish, spread_over(frame_count))
  fading = find_fading(fish, overview)
  corrected = overview.flatten().map(sample => sample.ratio * F64(fading.correction(sample.frame)))
  scale = fish.settings.colors else Scale.covering(corrected)

  var summary = Summary {}
  output.save_folder(out, (edit tree) => {
    found = add_frames(edit tree, fish, fading, scale)
    tree.add_file("legend.svg", add => add(scale.legend()))
    add_table(
      edit tree,
      "traces.csv",
      reports.traces_header,
      found,
      trace => reports.trace_rows(trace, fish.settings),
    )
    add_table(
      edit tree,
      "rises.csv",
      reports.rises_header,
      found,
      trace => reports.rise_rows(trace, fish.settings),
    )
    summary = reports.summarize(found, frame_count, fading)
    tree.add_file("summary.txt", add => add(summary.file_text()))
  })

  summary
}

fn find_fading(fish: Recording, overview: [List<Sample>]) -> Fading {
  frame_count = fish.frame_count()
  stretch = fish.settings.fitted_stretch(frame_count)
  opening = if fish.settings.fading is none {
    survey(fish, opening_of(stretch))
  } else {
    List<List<Sample>>()
  }

  if stretch < frame_count {
    Fading.new(fish.settings, frame_count, survey(fish, spread_over(stretch)), opening)
  } else {
    Fading.new(fish.settings, frame_count, overview, opening)
  }
}

// Frames spread evenly over 0..end.
fn spread_over(end: Size) -> List<Size> {
  count = min(end, survey_frames)
  List.filled_by(count, at => at * end / count)
}

// The early frames that `spread_over` skips, and that it takes to tell a quick part of the fading
// from a brief rise. They thin out until they're as far apart as the others.
fn opening_of(end: Size) -> List<Size> {
  spread = spread_over(end)
  var frames = List<Size>(), frame: Size = 0, step: Size = 1
  while step * survey_frames < end {
    if not spread.has(frame) { frames.push(frame) }
    frame += step
    step = 1 + frame / opening_frames
  }

  frames
}

// Returns each region's samples from some frames, without allowing for fading.
fn survey(fish: Recording, frames: [Size]) -> List<List<Sample>> {
  by_frame = cores.map(frames, frame => fish.measure(frame, 1.0, _ => {}))
  List.filled_by(fish.regions.all.size, region => {
    activity.samples_of(by_frame.map(points => points[region]), at => frames[at])
  })
}

data MeasuredFrame { points: List<Point>, png: List<u8> }

// Each row is measured, added up, colored and compressed while it's still in the cache.
fn measure_frame(fish: Recording, frame: Size, fading: Fading, scale: Scale) -> MeasuredFrame {
  var picture = indexed_png.Encoder.new(fish.shape().width)
  var pixels = List.filled(fish.shape().width, u8(0))
  points = fish.measure(frame, fading.correction(frame), row => {
    scale.paint(row, edit pixels)
    picture.add_row(pixels)
  })

  MeasuredFrame { points, png: picture.finish(color_scale.palette) }
}

// Saves every frame's picture, and returns the traces.
fn add_frames(edit tree: TreeWriter, fish: Recording, fading: Fading, scale: Scale) -> List<Trace> {
  var by_region = List.filled(fish.regions.all.size, List<Point>())
  frames = List.filled_by(fish.frame_count(), frame => frame)
  for batch in frames.chunks(frames_per_core * cores.count()) {
    for at, measured in cores.map(batch, frame => measure_frame(fish, frame, fading, scale)) {
      tree.add_file("frames/{batch[at].zero_pad(6)}.png", add => add(measured.png))
      for region, point in measured.points { by_region[region].push(point) }
    }
  }

  var found = List<Trace>()
  for region, points in take by_region {
    found.push(Trace.new(fish.regions.all[region], points, fish.settings.rise))
  }

  found
}

fn add_table(
  edit tree: TreeWriter,
  name: Str,
  header: Str,
  found: [Trace],
  rows: fn(Trace) -> Text,
) {
  tree.add_file(name, add => {
    add(header)
    for trace in found { add(rows(trace)) }
  })
}
