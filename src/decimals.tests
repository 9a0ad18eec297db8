import random

fn expect_plain(values: [F64]) {
  for at, rounded in round_all(values) {
    var text = [u8(0); room], appended = List<u8>()
    size = write(edit text, 0, rounded, values[at])
    append(edit appended, values[at])
    expect text[..size].utf8_lossy() == plain_text(values[at]) and appended == text[..size]
  }
}

expect plain_text(-0.012345678) == "-0.01234568" and plain_text(1500.0) == "1500"

expect [0.0, 1.0, -0.012345678, 9.99999999e-40, 1.23456749e-300].map(value => seven_digits(value))
  == ["0", "1", "-0.01234568", "1e-39", "1.234567e-300"]

test "any number is written as the plain version writes it" (values: List<F64>) {
  expect_plain(values)
}

test "so are numbers of every size, with few digits or many" (seed: u32) {
  var rng = random.new(seed)
  expect_plain(List.filled_by(50, _ => {
    F64(rng.below(10.pow(rng.between(1, 10)))) / 10.0.powi(rng.below(19)) * rng.normal().sign()
  }))
}

test "so are numbers that round to a power of ten, or nearly do" {
  for exponent in -17..=22 {
    for near in [1.0, 0.99999995, 0.9999999, 0.9999995, 1.0000005] {
      value = near * 10.0.powi(exponent)
      expect_plain([value, -value, value.nextafter(0.0), value.nextafter(1e30)])
    }
  }
}
