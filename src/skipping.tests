test "spans include both ends, and may overlap and come in any order" {
  skips = [(7, 7), (2, 4), (0, 0), (3, 5), (2, 4)].map(((first, last)) => Skip { first, last })
  kept = KeptFrames.new(9, skips)
  expect kept.all == [1, 6, 8] and kept.skipped_count() == 6 and kept.frame_count() == 9
  for frame in -1..=9 {
    expect kept.has(frame) == kept.all.any(found => found == frame)
  }
}

expect KeptFrames.new(3).all == [0, 1, 2]
