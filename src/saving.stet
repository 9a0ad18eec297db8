// Starts the threads that make and save the results. One saves, and each other is a worker.
import cores
import queue { Queue }
import ./output
import ./result_files
import ./summary { Summary }
import ./traces { Block }
import ./workers { Study }

// What passes to the thread that saves, and back. It takes the sums, so that it can drop them.
type Handover { blocks: Frozen<List<Block>>, summary: Summary = Summary {} }

fn Handover.take_blocks(edit self) -> Frozen<List<Block>> { replace(edit @blocks, Frozen.of([])) }

fn Handover.swap_summary(edit self, take summary: Summary) -> Summary {
  replace(edit @summary, summary)
}

locked port Saver = Handover { take_blocks, swap_summary }

// `blocks` has the corrected sums of some of the first frames.
pub fn save_results(
  out: Path,
  flush_bytes: Size,
  study: Study,
  take blocks: List<Block>,
) -> Summary {
  with Saver = Handover { blocks: Frozen.of(blocks) },
      workers.Jobs = Queue.new(Size.largest()),
      workers.Products = Queue.new(Size.largest()) {
    cores.each(1 + min(cores.count(), cores.most_threads), thread => {
      if thread > 0 { return workers.work(study) }
      output.save_large_folder(out, flush_bytes, (edit tree, edit flusher) => {
        _ = Saver.swap_summary(
          result_files.add_all(edit tree, edit flusher, study, Saver.take_blocks().into_owned())
        )
      })

      workers.dismiss()
    })

    Saver.swap_summary(Summary {})
  }
}
