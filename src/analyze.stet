// The `analyze` command, which measures every frame of a recording and saves the results.
import cores
import file_trees { TreeWriter }
import ./activity { Trace }
import ./fading { Fading }
import ./output
import ./recording { Recording }
import ./reports { Summary }
import ./rises { Sample }
import ./traces { Point }

// How many frames each core gets before their results are collected.
const frames_per_core = 8

// How many frames a first look at the recording measures.
const survey_frames = 100

pub fn run(folder: Path, out: Path) -> Summary {
  fish = recording.open(folder)
  resting = min(fish.settings.rise.rest_frames else fish.frame_count(), fish.frame_count())
  fading = Fading.new(fish.settings, fish.frame_count(), survey(fish, resting))

  var summary = Summary {}
  output.save_folder(out, (edit tree) => {
    found = measure_frames(fish, fading)
    add_table(
      edit tree,
      "traces.csv",
      reports.traces_header,
      found,
      trace => reports.trace_rows(trace, fish.settings),
    )
    add_table(
      edit tree,
      "rises.csv",
      reports.rises_header,
      found,
      trace => reports.rise_rows(trace, fish.settings),
    )
    summary = reports.summarize(found, fish.frame_count(), fading)
    tree.add_file("summary.txt", add => add(summary.file_text()))
  })

  summary
}

// Returns each region's samples from frames spread evenly over 0..end, without allowing for fading.
fn survey(fish: Recording, end: Size) -> List<List<Sample>> {
  count = min(end, survey_frames)
  frames = List.filled_by(count, at => at * end / count)
  by_frame = cores.map(frames, frame => fish.measure(frame, 1.0, _ => {}))
  List.filled_by(fish.regions.all.size, region => {
    activity.samples_of(by_frame.map(points => points[region]), at => frames[at])
  })
}

fn measure_frames(fish: Recording, fading: Fading) -> List<Trace> {
  var by_region = List.filled(fish.regions.all.size, List<Point>())
  frames = List.filled_by(fish.frame_count(), frame => frame)
  for batch in frames.chunks(frames_per_core * cores.count()) {
    for points in cores.map(
      batch,
      frame => fish.measure(frame, fading.correction(frame), _ => {}),
    ) {
      for region, point in points { by_region[region].push(point) }
    }
  }

  var found = List<Trace>()
  for region, points in take by_region {
    found.push(Trace.new(fish.regions.all[region], points, fish.settings.rise))
  }

  found
}

fn add_table(
  edit tree: TreeWriter,
  name: Str,
  header: Str,
  found: [Trace],
  rows: fn(Trace) -> Text,
) {
  tree.add_file(name, add => {
    add(header)
    for trace in found { add(rows(trace)) }
  })
}
