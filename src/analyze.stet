// The `analyze` command, which measures every frame of a recording and saves the results.
import cores
import file_trees { TreeWriter }
import ./activity { Trace }
import ./output
import ./recording { Recording }
import ./reports
import ./traces { Point }

// How many frames each core gets before their results are collected.
const frames_per_core = 8

pub data Outcome { summary: Text, warnings: List<Text> }

pub fn run(folder: Path, out: Path) -> Outcome {
  fish = recording.open(folder)
  var found = List<Trace>()
  output.save_folder(out, (edit tree) => {
    found = measure_frames(fish)
    add_table(
      edit tree,
      "traces.csv",
      reports.traces_header,
      found,
      trace => reports.trace_rows(trace, fish.settings),
    )
    add_table(
      edit tree,
      "rises.csv",
      reports.rises_header,
      found,
      trace => reports.rise_rows(trace, fish.settings),
    )
  })

  counts = [
    fish.frame_count().with_noun("frame", "frames"),
    found.size.with_noun("region", "regions"),
    found.sum(trace => trace.rises.size).with_noun("rise", "rises"),
  ]
  Outcome { summary: counts.join(", "), warnings: found.filter_map(reports.warning) }
}

fn measure_frames(fish: Recording) -> List<Trace> {
  var by_region = List.filled(fish.regions.all.size, List<Point>())
  frames = List.filled_by(fish.frame_count(), frame => frame)
  for batch in frames.chunks(frames_per_core * cores.count()) {
    for points in cores.map(batch, frame => fish.measure(frame, 1.0, _ => {})) {
      for region, point in points { by_region[region].push(point) }
    }
  }

  var found = List<Trace>()
  for region, points in take by_region {
    found.push(Trace.new(fish.regions.all[region], points, fish.settings.rise))
  }

  found
}

fn add_table(
  edit tree: TreeWriter,
  name: Str,
  header: Str,
  found: [Trace],
  rows: fn(Trace) -> Text,
) {
  tree.add_file(name, add => {
    add(header)
    for trace in found { add(rows(trace)) }
  })
}
