// Saves a folder that appears whole or not at all. It never replaces anything.
import error
import file_trees { TreeWriter }
import queue { Queue }
import system
import tasks
import unix { FileControl, FileInfo }

const max_waiting_pieces = 16

// Smaller results than this have little to gain from an early flush.
const bytes_before_flushing = 1 << 24
const much_written = tasks.Notify.new()

// A longer name's unfinished folder may be named by a hash.
const max_plain_name = 200

pub fn save_folder<E>(path: Path, fill: fn(edit TreeWriter) fails E | error.Error) {
  options = system.TreeOptions {
    max_total_bytes: Size.largest(),
    max_entries: Size.largest(),
    mode: 0o666,
  }

  file_trees.save_tree_with(path, options, fill)
}

pub type Piece { file: Text, bytes: List<u8> }

// None follows the last piece. So the writer can't take an interrupted sender for a finished one.
pub locked port Pieces = Queue<Piece?> { handle }

pub fn new_queue() -> Queue<Piece?> { Queue.new(max_waiting_pieces) }

fn pieces(take request: queue.Request<Piece?>) -> queue.Response<Piece?> { Pieces.handle(request) }

fn interrupted() -> error.Error { error.other("it was interrupted") }

fn put(take piece: Piece?) {
  if not queue.put(pieces, piece) { fail interrupted() }
}

fn next_piece() -> Piece? {
  :ok(piece) = queue.pop(pieces) else fail interrupted()
  piece
}

// Adds to a file of the folder that `stream_folder` is saving. Any core may call this, but a file's
// pieces have to come together, with no other's between them.
pub fn send(file: Str, take bytes: List<u8>) { put(Piece { file, bytes }) }

// Saves the files that `fill` sends. They're written, and flushed to the disk, while it works.
pub fn stream_folder<E>(path: Path, fill: fn() fails E | error.Error) {
  _ = tasks.all(
    () => {
      fill()
      put(none)
    },
    () => save_folder(path, (edit tree) => {
      (unwritten, unflushed) = tasks.race(
        () => {
          write_pieces(edit tree) catch e { return some(e) }
          none
        },
        () => keep_flushing(path),
      )

      if (unflushed else unwritten) is some(failure) { fail failure }
    }),
  )
}

fn write_pieces(edit tree: TreeWriter) {
  var next = next_piece(), written = 0
  while next is some(first) {
    file = copy first.file
    tree.add_file(file, add => {
      while next is some(piece) and piece.file == file {
        add(piece.bytes)
        written += piece.bytes.size
        if written >= bytes_before_flushing { much_written.wake_all() }
        _ = tasks.yield_now()
        next = next_piece()
      }
    })
  }
}

// Keeps the disk busy until this is canceled, so that little is left for the save's own sync. A
// disk may report a lost write just once, so each flush is waited for, and its failure is returned.
fn keep_flushing(path: Path) -> error.Error? {
  if much_written.wait() is :woke and unfinished_folder(path) is some(folder) {
    while much_written.wait() is :woke {
      match tasks.uncanceled(forever, () => FileControl.sync_filesystem(folder)) {
        :done | :failed(:busy) => {}
        :failed(:invalid) => break  // This kind of disk is only synced a file at a time.
        else => return error.other("the disk failed to write it")
      }
    }
  }

  _ = tasks.sleep(forever)
  none
}

// A flush takes an open folder on the results' disk, and the one that `file_trees` builds them in
// is the only one that we may edit. Without it, the save's own sync just has more to do.
fn unfinished_folder(path: Path) -> system.OpenFile? {
  name = (try path.name()).bytes
  if name.size > max_plain_name { return none }
  :ok(parent) = FileInfo.open_parent(path, :manage) else return none
  :ok(folder) =
    Disk.open(parent.entry(concat([".partial-tree-of-", name])), :manage, :default) else return none
  folder
}
