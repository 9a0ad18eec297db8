import ./plain_png { Picture }

fn expect_round_trip(rows: [List<u8>]) {
  var encoder = Encoder.new(rows[0].size)
  for row in rows { encoder.add_row(row) }
  expect plain_png.decode(encoder.finish([[1, 2, 3], [4, 5, 6]]))
    == Picture { palette: [1, 2, 3, 4, 5, 6], rows }
}

test "every color reads back" { expect_round_trip([List.filled_by(256, at => u8(at))]) }

test "runs of every length read back" {
  for length in 1..=2 * max_run + 9 { expect_round_trip([List.filled(length, u8(200))]) }
}

test "a row of many checksum blocks reads back" {
  expect_round_trip([List.filled(5 * adler_block + 1, u8(255))])
}

test "any runs read back" (runs: List<(u8, u8)>) {
  row = runs.flat_map(((color, length)) => List.filled(length, color)) + [0]
  expect_round_trip([row, row.reversed()])
}
