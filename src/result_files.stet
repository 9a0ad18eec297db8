// Adds each file of the results to their folder, as the workers make its parts.
import error
import file_trees { TreeWriter }
import ./change_scale
import ./findings { Findings }
import ./indexed_png { Encoder }
import ./maps
import ./output { Flusher }
import ./pictures
import ./response_tables { Answers }
import ./responses { Verdict }
import ./summary { Summary }
import ./tally { lanes }
import ./trace_tables
import ./traces { Block, Frames }
import ./workers { Job, Product, Study }

// About this many rows of traces.csv are made at a time.
const rows_per_piece = 4096

// `blocks` has the sums of some of the first frames.
pub fn add_all(
  edit tree: TreeWriter,
  edit flusher: Flusher,
  study: Study,
  take blocks: List<Block>,
) -> Summary {
  (measured, frame_count) = (blocks.last()?.frames.end else 0, study.fish.frame_count())
  unmeasured = pictures.groups(measured, frame_count, lanes)
  workers.run(unmeasured.map(frames => Job.draw_and_measure(frames)), (at, edit made) => {
    add_pictures(edit tree, edit flusher, unmeasured[at], made.pictures)
    blocks += made.blocks.take()
  })

  // The sums are dropped before the other frames are drawn, so that they never take memory
  // together.
  (findings, verdicts) = add_tables(edit tree, edit flusher, study, Frozen.of(blocks))
  undrawn = pictures.groups(0, measured, pictures.frames_together)
  workers.run(undrawn.map(frames => Job.draw(frames)), (at, edit made) => {
    add_pictures(edit tree, edit flusher, undrawn[at], made.pictures)
  })

  for first in 0..study.stimuli.size by maps.maps_together {
    add_maps(edit tree, edit flusher, study, first)
  }

  var summary = Summary.new(findings, study.fish.kept, study.fading)
  for at, timed in study.stimuli { summary.add_stimulus(timed.trials, verdicts[at]) }
  tree.add_file("rises.csv", add => {
    add(trace_tables.rises_header)
    add(findings.rise_rows)
  })

  tree.add_file("legend.svg", add => add(study.scale.legend()))
  tree.add_file("summary.txt", add => add(summary.file_text()))
  summary
}

fn add_pictures(edit tree: TreeWriter, edit flusher: Flusher, frames: Frames, files: [List<u8>]) {
  for at, file in files {
    tree.add_file("frames/{(frames.start + at).zero_pad(6)}.png", add => add(file))
    flusher.wrote(file.size)
  }
}

fn add_maps(edit tree: TreeWriter, edit flusher: Flusher, study: Study, first: Size) {
  (mapped, shape) = (study.mapped_from(first), study.fish.shape())
  var encoders = mapped.map(_ => Encoder.new(shape.width, shape.height, change_scale.palette))
  jobs = study.fish.pieces().map(piece => Job.map(first, piece))
  workers.run(jobs, (_, edit made) => {
    for at, pixels in made.map_pieces { encoders[at].add(pixels) }
  })

  for at, encoder in take encoders {
    (stimulus, file) = (mapped[at].stimulus, encoder.finish())
    tree.add_file("maps/{stimulus.name}.png", add => add(file))
    flusher.wrote(file.size)
    tree.add_file("maps/{stimulus.name}.svg", add => add(change_scale.legend(stimulus)))
  }
}

// Also returns each stimulus's verdict on each region.
fn add_tables(
  edit tree: TreeWriter,
  edit flusher: Flusher,
  study: Study,
  take blocks: Frozen<List<Block>>,
) -> (Findings, List<List<Verdict>>) {
  regions = List.filled_by(study.fish.regions.all.size, region => Size(region))
  pieces =
    regions.chunks(rows_per_piece.ceil_div(study.fish.frame_count())).map(piece => copy piece)
  findings = add_traces(edit tree, edit flusher, pieces.map(piece => Job.tabulate(piece, blocks)))
  (findings, add_responses(edit tree, edit flusher, study, pieces, blocks))
}

fn add_traces(edit tree: TreeWriter, edit flusher: Flusher, jobs: [Job]) -> Findings {
  var findings = Findings {}
  tree.add_file("traces.csv", add => {
    add(trace_tables.traces_header)
    add_rows(add, edit flusher, jobs, made => findings.append(made.findings))
  })

  findings
}

fn add_responses(
  edit tree: TreeWriter,
  edit flusher: Flusher,
  study: Study,
  pieces: [List<Size>],
  blocks: Frozen<List<Block>>,
) -> List<List<Verdict>> {
  if study.stimuli.is_empty() { return [] }
  var answers = List.filled(study.stimuli.size, Answers {})
  tree.add_file("averages.csv", add => {
    add(response_tables.averages_header)
    for stimulus in 0..study.stimuli.size {
      jobs = pieces.map(piece => Job.average(stimulus, piece, blocks))
      add_rows(add, edit flusher, jobs, made => answers[stimulus].append(made.answers))
    }
  })

  tree.add_file("responses.csv", add => {
    add(response_tables.responses_header)
    for found in answers { add(found.response_rows) }
  })

  answers.map(found => found.verdicts)
}

// Adds each job's rows to a table, and passes `keep` its product for what else it found.
fn add_rows(
  add: fn([u8]) fails error.Error,
  edit flusher: Flusher,
  jobs: [Job],
  keep: fn(Product),
) {
  workers.run(jobs, (_, edit made) => {
    add(made.rows)
    flusher.wrote(made.rows.size)
    keep(made)
  })
}
