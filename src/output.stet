// Saves a folder that appears whole or not at all. It never replaces anything.
import error
import file_trees { TreeWriter }
import system
import tasks
import unix { FileControl, FileInfo }

// Less than this isn't worth an early flush.
pub const bytes_before_flushing = 1 << 24
const much_written = tasks.Notify.new()

// A longer name's unfinished folder may be named by a hash.
const max_plain_name = 200

pub fn save_folder<E>(path: Path, fill: fn(edit TreeWriter) fails E | error.Error) {
  options = system.TreeOptions {
    max_total_bytes: Size.largest(),
    max_entries: Size.largest(),
    mode: 0o666,
  }

  file_trees.save_tree_with(path, options, fill)
}

// Counts the bytes that have been added to a folder, so that they can be flushed.
pub type Flusher { flush_bytes: Size, unflushed: Int = 0 }

pub fn Flusher.wrote(edit self, bytes: Size) {
  @unflushed += bytes
  if @unflushed >= @flush_bytes {
    @unflushed = 0
    much_written.wake_all()
    _ = tasks.sleep(0s)
  }
}

// Like `save_folder`, but what's been written is flushed to the disk while `fill` works, after each
// `flush_bytes`.
pub fn save_large_folder<E>(
  path: Path,
  flush_bytes: Size,
  fill: fn(edit TreeWriter, edit Flusher) fails E | error.Error,
) {
  save_folder(path, (edit tree) => {
    var flusher = Flusher { flush_bytes }
    _ = tasks.all(
      () => {
        fill(edit tree, edit flusher)
        tasks.cancel_siblings()
      },
      () => keep_flushing(path),
    )
  })
}

// Keeps the disk busy until this is canceled, so that little is left for the save's own sync. A
// disk may report a lost write just once, so each flush is waited for, and can fail the save.
fn keep_flushing(path: Path) {
  if much_written.wait() is not :woke { return }
  folder = unfinished_folder(path) else return
  while much_written.wait() is :woke {
    match tasks.uncanceled(forever, () => FileControl.sync_filesystem(folder)) {
      :done | :failed(:busy) => {}
      :failed(:invalid) => return  // This kind of disk is only synced a file at a time.
      else => fail error.other("the disk failed to write it")
    }
  }
}

// A flush takes an open folder on the results' disk, and the one that `file_trees` builds them in
// is the only one that we may edit. Without it, the save's own sync just has more to do.
fn unfinished_folder(path: Path) -> system.OpenFile? {
  name = (try path.name()).bytes
  if name.size > max_plain_name { return none }
  :ok(parent) = FileInfo.open_parent(path, :manage) else return none
  :ok(folder) =
    Disk.open(parent.entry(concat([".partial-tree-of-", name])), :manage, :default) else return none
  folder
}
