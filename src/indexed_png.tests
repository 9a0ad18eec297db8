import ./plain_png { Picture }

fn expect_round_trip(rows: [List<u8>], at_a_time: Size = 100_000) {
  var encoder = Encoder.new(rows[0].size, rows.size, [[1, 2, 3], [4, 5, 6]])
  for pixels in rows.flatten().chunks(at_a_time) { encoder.add(pixels) }
  expect plain_png.decode(encoder.finish()) == Picture { palette: [1, 2, 3, 4, 5, 6], rows }
}

test "every color reads back" { expect_round_trip([List.filled_by(256, at => u8(at))]) }

test "runs of every length read back" {
  for length in 1..=2 * max_run + 9 { expect_round_trip([List.filled(length, u8(200))]) }
}

test "a row of many checksum blocks reads back" {
  expect_round_trip([List.filled(2 * chunk_pixels + 1, u8(255))])
}

test "any runs read back" (runs: List<(u8, u8)>, at_a_time: u8) {
  row = runs.flat_map(((color, length)) => List.filled(length, color)) + [0]
  expect_round_trip([row, row.reversed()])
  expect_round_trip([row, row.reversed()], 1 + Int(at_a_time))
}

test "a tall picture of one column fits its blocks" {
  expect_round_trip(List.filled_by(chunk_pixels + 1, y => [u8.wrap(y)]))
}

test "a flat background takes little room" {
  var encoder = Encoder.new(300, 300, [[1, 2, 3]])
  encoder.add(List.filled(300 * 300, u8(0)))
  expect encoder.finish().size < 1000
}
