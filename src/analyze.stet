// The `analyze` command, which measures every frame of a recording and saves the results.
import cores
import ./activity { Trace }
import ./color_scale { Scale }
import ./fading { Fading }
import ./output
import ./pictures
import ./recording { Recording }
import ./reports { Findings, Summary }
import ./survey
import ./traces { Block, Frames, Points }

// About this many rows of traces.csv are made at a time.
const rows_per_piece = 8192

pub fn run(folder: Path, out: Path) -> Summary {
  fish = recording.open(folder)
  frame_count = fish.frame_count()
  fitted_count = if fish.settings.fading is none {
    fish.settings.fitted_stretch(frame_count)
  } else {
    0
  }

  var blocks = fish.measure(List.filled_by(fitted_count, frame => Size(frame)))
  marked = fish.regions.all
  fading = Fading.new(
    fish.settings,
    frame_count,
    marked.size,
    region => Points.of(blocks, marked, region).into_series(),
  )
  scale = fish.settings.colors else automatic_scale(fish, fading, blocks)
  for edit block in blocks { block.scale(frame => F64(fading.correction(frame))) }

  var summary = Summary {}
  output.stream_folder(out, () => {
    blocks += pictures.draw_and_measure(fish, fitted_count, fading, scale)

    // The traces are dropped before the other frames are drawn, so that they never take memory
    // together.
    summary = reports.summarize(send_tables(fish, blocks.take()), frame_count, fading)
    pictures.draw(fish, fitted_count, fading, scale)
    output.send("legend.svg", scale.legend().into_bytes())
    output.send("summary.txt", summary.file_text().into_bytes())
  })

  summary
}

// `known` has the uncorrected sums of some of the first frames.
fn automatic_scale(fish: Recording, fading: Fading, known: [Block]) -> Scale {
  chosen = survey.spread_over(fish.frame_count())
  var ratios = List<F64>(), others = List<Size>()
  for frame in chosen {
    block = known.get(known.partition_point(earlier => earlier.frames.end <= frame)) else {
      others.push(frame)
      continue
    }

    block.add_ratios(frame, F64(fading.correction(frame)), edit ratios)
  }

  for block in fish.measure(others) {
    for at in block.frames.start..block.frames.end {
      block.add_ratios(at, F64(fading.correction(others[at])), edit ratios)
    }
  }

  Scale.covering(ratios)
}

fn send_tables(fish: Recording, take blocks: List<Block>) -> Findings {
  regions = List.filled_by(fish.regions.all.size, region => Size(region))
  times = reports.Times.new(fish.settings, fish.frame_count())
  pieces = regions.chunks(rows_per_piece.ceil_div(fish.frame_count())).list()
  output.send("traces.csv", reports.traces_header.bytes)
  all = cores.fold(
    pieces,
    :in_order,
    Findings {},
    piece => {
      var rows = reports.room_for(piece.size * fish.frame_count()), found = Findings {}
      for region in piece {
        trace = Trace.new(
          fish.regions.all[region],
          Points.of(blocks, fish.regions.all, region),
          fish.settings.rise,
        )
        reports.add_trace_rows(edit rows, trace, times)
        found.add(trace, times)
      }

      (rows, found)
    },
    (edit so_far, take made) => {
      (rows, found) = take made
      output.send("traces.csv", rows)
      so_far.append(found)
    },
  )

  output.send("rises.csv", concat([reports.rises_header, all.rise_rows]))
  all
}
