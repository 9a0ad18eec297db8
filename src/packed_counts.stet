// Keeps points' counts in few bytes, as LEB128 numbers.
import leb128
import ./tally { Counts, Tally, lanes }

spec fn encoding(counts: Counts) -> [u8] {
  leb128.encoding(counts.used)
    + leb128.encoding(counts.saturated)
    + leb128.encoding(counts.too_dim)
    + leb128.encoding(counts.uncalibrated)
    + leb128.encoding(counts.faded)
}

// Whether `bytes` has these counts at `at`, one after another.
pub spec fn has_at(bytes: [u8], at: Int, all: [Counts]) -> Bool {
  appears_at(bytes, all.flat_map(counts => encoding(counts)), at)
}

// Appends a tally's counts in its first lanes, and returns them.
pub fn put(edit bytes: List<u8>, found: Tally, size: Size) -> ProofOnly<List<Counts>> {
  require size <= lanes

  claim result.size == size and found.starts_with(result)
  claim (old bytes).is_prefix_of(bytes) and has_at(bytes, old bytes.size, result)

  spec var written = List<Counts>()
  for lane in 0..size {
    invariant bytes == old bytes + written.flat_map(counts => encoding(counts))

    counts = found.counts(lane)
    put_one(edit bytes, counts)
    spec written = written + [counts]
  }

  proof_only(written)
}

inline fn put_one(edit bytes: List<u8>, counts: Counts) {
  claim bytes == old bytes + encoding(counts)

  leb128.put(edit bytes, u64(counts.used))
  leb128.put(edit bytes, u64(counts.saturated))
  leb128.put(edit bytes, u64(counts.too_dim))
  leb128.put(edit bytes, u64(counts.uncalibrated))
  leb128.put(edit bytes, u64(counts.faded))
}

// Reads the first of the `unread` counts, and moves `at` past it.
pub fn next(bytes: [u8], edit at: Int, unread: ProofOnly<List<Counts>>) -> Counts {
  proved require unread.size > 0 and has_at(bytes, at, unread)
  claim result == unread[0] and has_at(bytes, at, unread[1..])

  spec first = unread[0]
  prove unread.flat_map(counts => encoding(counts))
    == encoding(first) + unread[1..].flat_map(counts => encoding(counts))
  Counts {
    used: next_count(bytes, edit at, proof_only(first.used)),
    saturated: next_count(bytes, edit at, proof_only(first.saturated)),
    too_dim: next_count(bytes, edit at, proof_only(first.too_dim)),
    uncalibrated: next_count(bytes, edit at, proof_only(first.uncalibrated)),
    faded: next_count(bytes, edit at, proof_only(first.faded)),
  }
}

fn next_count(bytes: [u8], edit at: Int, count: ProofOnly<Size>) -> Size {
  proved require appears_at(bytes, leb128.encoding(count), at)
  claim result == count and at == old at + leb128.encoding(count).size

  Size(leb128.read(bytes, edit at) else panic("each frame has five counts"))
}
