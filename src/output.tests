import io
import system { FakeDisk }
import unix { Process }

with Fs, Disk, FileInfo, FileControl = FakeDisk.new(), Process = unix.FakeProcess.new()

fn add_files(edit tree: TreeWriter, edit flusher: Flusher) {
  for at in 0..3 {
    tree.add_file("{at}", add => add([u8(at)]))
    flusher.wrote(bytes_before_flushing)
  }
}

test "a folder is saved whether or not its disk can be flushed early" {
  FileControl.sync_filesystem.answer_next(each(:done, :failed(:busy), :failed(:invalid)))
  save_large_folder("out", bytes_before_flushing, add_files)
  expect FileControl.sync_filesystem.calls.size > 0
  for at in 0..3 { expect io.read("out/{at}") == [u8(at)] }
}

type GaveUp {}

test "nothing is left if the work fails after a flush" {
  expect save_large_folder("out", bytes_before_flushing, (edit tree, edit flusher) => {
    add_files(edit tree, edit flusher)
    fail GaveUp {}
  }) fails GaveUp {}

  expect io.list_names(".").is_empty()
}

test "nothing is left if an early flush fails" {
  FileControl.sync_filesystem.answer_next(:failed(:other))
  expect save_large_folder("out", bytes_before_flushing, add_files) fails error.Error { .. }
  expect io.list_names(".").is_empty()
}

// An injected error loses no bytes, so a simulation can't tell if one is ignored. This disk really
// drops what it failed to sync, and a later sync would succeed without it.
test "a folder isn't saved once a flush has lost some of it" {
  Disk.failing_syncs = 1
  expect save_large_folder("out", bytes_before_flushing, add_files) fails error.Error { .. }
  Disk.restart(0)
  expect not io.exists("out")
}
