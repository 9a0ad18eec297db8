import io
import system { FakeDisk }
import unix { Process }

with Fs, Disk, FileInfo, FileControl = FakeDisk.new()
with Process = unix.FakeProcess.new(), Pieces = new_queue()

test "files that several tasks send are all saved, and a file's pieces are joined" {
  stream_folder("out", () => {
    tasks.each_index(3 * max_waiting_pieces, at => send("frames/{at}", [u8(at)]))
    for at in 0..3 { send("table", [u8(at)]) }
  })

  for at in 0..3 * max_waiting_pieces { expect io.read("out/frames/{at}") == [u8(at)] }
  expect io.read("out/table") == [0, 1, 2]
}

type GaveUp {}

test "nothing is left if the sender fails" {
  expect stream_folder("out", () => {
    for at in 0..each(1, 3 * max_waiting_pieces) { send("{at}", [1]) }
    fail GaveUp {}
  }) fails GaveUp {}

  expect io.list_names(".").is_empty()
}

test "nothing is left if an early flush fails" {
  FileControl.sync_filesystem.answer_next(:failed(:other))
  expect stream_folder("out", () => {
    send("table", List.filled(bytes_before_flushing, u8(0)))
    for _ in 0..3 * max_waiting_pieces { send("table", [1]) }
  }) fails error.Error { .. }

  expect io.list_names(".").is_empty()
}
