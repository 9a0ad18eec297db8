// Makes the results on every core, while one more thread deals out the jobs and saves what comes
// back. With `cores.map`, the cores would wait while a batch was saved.
import cores
import error
import queue { Queue }
import ./activity { Trace }
import ./color_scale { Scale }
import ./fading { Fading }
import ./pictures { Picture }
import ./recording { Recording }
import ./reports { Findings, Times }
import ./traces { Block, Frames, Points }

pub type Job =
  | draw(Frames)
  | draw_and_measure(Frames)
  | tabulate(regions: List<Size>, blocks: Frozen<List<Block>>)

// What a job made.
pub data Product {
  pictures: List<Picture> = [],
  blocks: List<Block> = [],
  trace_rows: List<u8> = [],
  findings: Findings = Findings {},
}

// What every job needs.
pub data Study { fish: read Recording, fading: Fading, scale: Scale, times: Times }

fn Study.make(self, take job: Job) -> Product {
  match job {
    :draw(frames) => Product { pictures: pictures.draw(@fish, frames, @fading, @scale) }
    :draw_and_measure(frames) => {
      (drawn, block) = pictures.draw_and_measure(@fish, frames, @fading, @scale)
      Product { pictures: drawn, blocks: [block] }
    }
    :tabulate(regions, blocks) => {
      var product = Product { trace_rows: reports.room_for(regions.size * @fish.frame_count()) }
      for region in regions {
        points = Points.of(blocks.value, @fish.regions.all, region)
        trace = Trace.new(@fish.regions.all[region], points, @fish.settings.rise)
        reports.add_trace_rows(edit product.trace_rows, trace, @times)
        product.findings.add(trace, @times)
      }

      product
    }
  }
}

// Each has its job's number.
pub locked port Jobs = Queue<(Size, Job)> { handle }
pub locked port Products = Queue<(Size, Product)> { handle }

fn jobs(take request: queue.Request<(Size, Job)>) -> queue.Response<(Size, Job)> {
  Jobs.handle(request)
}

fn products(take request: queue.Request<(Size, Product)>) -> queue.Response<(Size, Product)> {
  Products.handle(request)
}

fn interrupted() -> error.Error { error.other("it was interrupted") }

// Does jobs until `dismiss` is called, or this is canceled.
pub fn work(study: Study) {
  while take queue.pop(jobs) is :ok((number, job)) {
    if not queue.put(products, (number, study.make(job))) { return }
  }
}

pub fn dismiss() { queue.close(jobs) }

// Passes `save` each job's product, in order. Each core has up to `ahead` that aren't yet saved.
pub fn run<E>(all: [Job], ahead: Size, save: fn(take Product) fails E | error.Error) {
  var dealt: Size = 0, early = Map<Size, Product>()
  window = ahead * cores.count()
  for number in 0..all.size {
    for next in dealt..min(number + window, all.size) {
      if not queue.put(jobs, (next, all[next])) { fail interrupted() }
      dealt = next + 1
    }

    while not early.has(number) {
      :ok((finished, product)) = take queue.pop(products) else fail interrupted()
      early[finished] = product
    }

    save(early.swap_remove(number) else panic("it has come"))
  }
}
