// Makes the results on every core, while one more thread deals out the jobs and saves what comes
// back. With `cores.map`, the cores would wait while a batch was saved.
import cores
import error
import queue { Queue }
import ./activity { Trace }
import ./color_scale { Scale }
import ./fading { Fading }
import ./findings { Findings }
import ./maps
import ./pictures { Easel }
import ./recording { Piece, Recording }
import ./response_tables { Answers, TimedTrials }
import ./responses { Response }
import ./stimuli { Trials }
import ./trace_tables { Times }
import ./traces { Block, Frames, Points }

pub type Job =
  | draw(Frames)
  | draw_and_measure(Frames)
  | tabulate(regions: List<Size>, blocks: Frozen<List<Block>>)
  | average(stimulus: Size, regions: List<Size>, blocks: Frozen<List<Block>>)
  | map(first_stimulus: Size, Piece)

// How many jobs like this one may be dealt out and not yet saved. Products are saved in order, so a
// wider window keeps the workers busy behind a slow job or a slow write, but takes more memory.
fn Job.window(self) -> Size {
  match self {
    // Each holds up to 16 pictures, so there's just one for each worker, and one being saved.
    :draw_and_measure(_) => cores.count() + 1
    // Each holds half as many pictures, or only pieces, so every worker can have another waiting.
    :draw(_) | :map(_, _) => 2 * cores.count()
    // Each holds only some rows, and is soon done.
    :tabulate(_, _) | :average(_, _, _) => 4 * cores.count()
  }
}

// What a job made. It leaves the other fields empty.
pub data Product {
  pictures: List<List<u8>> = [],     // From `draw` or `draw_and_measure`: a file for each frame.
  blocks: List<Block> = [],          // From `draw_and_measure`.
  map_pieces: List<List<u8>> = [],   // From `map`: one for each stimulus.
  rows: List<u8> = [],               // From `tabulate` or `average`.
  findings: Findings = Findings {},  // From `tabulate`.
  answers: Answers = Answers {},     // From `average`.
}

// An earlier job's memory, to write over, since fresh memory costs as much to clear as to fill.
data Spare { pictures: List<List<u8>> = [], rows: List<u8> = [] }

// What every job needs.
pub data Study {
  fish: read Recording,
  fading: Fading,
  scale: Scale,
  times: Times,
  stimuli: List<TimedTrials>,
}

pub fn Study.new(fish: Recording, fading: Fading, scale: Scale) -> Study {
  (settings, frame_count) = (fish.settings, fish.frame_count())
  stimuli = settings.trials(fish.kept).map(trials => {
    TimedTrials.new(trials, settings, frame_count, fish.regions.all.size)
  })

  Study { fish, fading, scale, times: Times.new(settings, frame_count), stimuli }
}

fn Study.trace_of(self, at: Size, blocks: [Block]) -> Trace {
  region = @fish.regions.all[at]
  keeps_faded = @fish.faded_pixels.are_kept_by(region.label)
  Trace.new(region, keeps_faded, Points.of(blocks, at, @fish.kept), @fish.settings.rise)
}

// The stimuli whose maps are drawn together, starting with this one.
pub fn Study.mapped_from(self, first: Size) -> List<Trials> {
  @stimuli[first..].first_items(maps.maps_together).map(timed => timed.trials)
}

fn Study.make(self, job: Job, take spare: Spare) -> Product {
  match job {
    :draw(frames) => Product {
      pictures: Easel.new(@fish, frames, @fading, @scale, take spare.pictures).draw(@fish),
    }
    :draw_and_measure(frames) => {
      (files, block) =
        Easel.new(@fish, frames, @fading, @scale, take spare.pictures).draw_and_measure(@fish)
      Product { pictures: files, blocks: [block] }
    }
    :tabulate(regions, blocks) => {
      var rows = take spare.rows, size: Size = 0, findings = Findings {}
      for region in regions {
        trace = @trace_of(region, blocks.value)
        size = trace_tables.write_trace_rows(edit rows, size, trace, @times)
        findings.add(trace, @fish.settings.rise, @times)
      }

      rows.truncate(size)
      Product { rows, findings }
    }
    :average(stimulus, regions, blocks) => {
      trials = @stimuli[stimulus].trials
      var rows = take spare.rows, answers = Answers {}
      rows.clear()
      for region in regions {
        label = @fish.regions.all[region].label
        response = Response.of(Points.of(blocks.value, region, @fish.kept), trials)
        answers.add(trials, label, response, @fish.settings.rise.fraction)
        response_tables.add_average_rows(edit rows, @stimuli[stimulus], label, response)
      }

      Product { rows, answers }
    }
    :map(first, piece) => Product {
      map_pieces: maps.draw(@fish, @fading, @mapped_from(first), piece),
    }
  }
}

pub type Order { number: Size, job: Job, spare: Spare }

pub locked port Jobs = Queue<Order> { handle }
pub locked port Products = Queue<(Size, Product)> { handle }

fn jobs(take request: queue.Request<Order>) -> queue.Response<Order> { Jobs.handle(request) }

fn products(take request: queue.Request<(Size, Product)>) -> queue.Response<(Size, Product)> {
  Products.handle(request)
}

fn interrupted() -> error.Error { error.other("it was interrupted") }

// Does jobs until `dismiss` is called, or this is canceled.
pub fn work(study: Study) {
  while take queue.pop(jobs) is :ok(order) {
    Order { number, job, spare } = take order
    if not queue.put(products, (number, study.make(job, spare))) { return }
  }
}

pub fn dismiss() { queue.close(jobs) }

// Passes `save` each job's number and product, in order. The jobs are all of one kind.
pub fn run<E>(all: [Job], save: fn(Size, edit Product) fails E | error.Error) {
  window = all.first()?.window() else return
  for number, job in all.first_items(window) { deal(Order { number, job, spare: Spare {} }) }
  var early = Map<Size, Product>()
  for number in 0..all.size {
    while not early.has(number) {
      :ok((finished, made)) = take queue.pop(products) else fail interrupted()
      early[finished] = made
    }

    var product = early.swap_remove(number) else panic("it has come")
    save(number, edit product)
    if all.get(number + window) is some(job) {
      spare = Spare { pictures: take product.pictures, rows: take product.rows }
      deal(Order { number: number + window, job, spare })
    }
  }
}

fn deal(take order: Order) {
  if not queue.put(jobs, order) { fail interrupted() }
}
