test "an onset is the first frame at or after a time, to the microsecond" {
  // In binary, three times 0.3 is under 0.9.
  times = [0.0, 0.9, 2.7, 5.4, 1.51, 3.7, 6.600002, 6.6000004, 6.599999]
  expect times.map(time => onset_of(time, 0.3)) == [0, 3, 9, 18, 6, 13, 23, 22, 22]
  expect onset_of(0.033333, 1.0 / 30.0) == 1 and onset_of(0.066667, 1.0 / 30.0) == 2
}

type Micros = Int where 1 <= it <= 10_000_000

test "onsets are those of whole microseconds" (time: u32, interval: Micros, frame: u16) {
  for micros in [Int(time), interval * frame, interval * frame + 1] {
    expect onset_of(F64(micros) / 1e6, F64(interval) / 1e6) == micros.ceil_div(interval)
  }
}

fn flash_at(take seconds: Times) -> Stimulus {
  Stimulus { name: "flash", seconds, before_frames: 2, after_frames: 3 }
}

test "times clash only if they have one onset, however late that is" {
  expect flash_at([10.0, 30.0, 50.0, 29.5]).clash(1.0) == (29.5, 30.0)
  expect flash_at([30.0, 29.0, 30.5]).clash(1.0) is none
  expect flash_at([1e12, 1e12 - 0.5]).clash(1.0) is not none
  expect flash_at([1e30, 2e30, 1e305, 1e308]).clash(each(1e-6, 1e6)) is none
  expect flash_at([1e308, 1.0, 1e308]).clash(1.0) == (1e308, 1e308)
}

test "a trial fits if it starts in the first frame, or ends in the last" {
  trials = Trials.new(flash_at([8.0, 7.0, 1e308, 1.0, 2.0]), 1.0, KeptFrames.new(10))
  expect trials.onsets == [2, 7] and trials.outside() == 3
  endless = Stimulus { ..flash_at([5.0]), after_frames: Int.max_value() }
  expect Trials.new(endless, 1.0, KeptFrames.new(10)).outside() == 1
}

// The trials are frames 2 to 6, and 9 to just past the end.
test "a trial is left out if any of its frames is skipped, from its first to its last" {
  frame = each(0..13)
  kept = KeptFrames.new(13, [skipping.Skip { first: frame, last: frame }])
  trials = Trials.new(flash_at([4.0, 11.0]), 1.0, kept)
  expect trials.interrupted == Int(2 <= frame <= 6) and trials.outside() == 1
  expect trials.onsets.size == 1 - trials.interrupted
}

test "a frame is used once by each trial that it's in" {
  trials = Trials.new(flash_at([3.0, 4.0, 10.0]), 1.0, KeptFrames.new(14))
  found = List.filled_by(14, frame => trials.uses_of(frame))
  expect found.map(counts => counts.before) == [0, 1, 2, 1, 0, 0, 0, 0, 1, 1, 0, 0, 0, 0]
  expect found.map(counts => counts.after) == [0, 0, 0, 1, 2, 2, 1, 0, 0, 0, 1, 1, 1, 0]
}
