import random

fn plain_quantile(values: [F64], fraction: F64) -> F64? {
  (try sorted.quantiles(values, [fraction]))[0]
}

// Halfway between the two infinities is NaN, which `==` never matches.
fn bits_of(value: F64?) -> u64? { value?.bits() }

expect bits_of(median([-F64.infinity(), F64.infinity()]))
  == bits_of(plain_quantile([-F64.infinity(), F64.infinity()], 0.5))

expect median([-F64.infinity(), F64.infinity()])?.is_nan() == true

fn any_value(edit rng: random.Rng, kind: Int, at: Int) -> F64 {
  match kind {
    0 => rng.normal()
    1 => F64(rng.below(4))
    2 => (20.0 * rng.normal()).exp()
    3 => F64(at) / 7.0
    4 => if rng.chance(0.2) { F64.infinity() * rng.normal() } else { rng.float() }
    5 => 0.3
    else => 0.01 * rng.normal() + F64(at % 2)
  }
}

test "medians and quantiles are the plain ones, to the last bit" (seed: u32) {
  var rng = random.new(seed)
  kind = rng.below(7)
  values = List.filled_by(rng.below(2 << rng.below(10)), at => any_value(edit rng, kind, at))
  expect bits_of(median(values)) == bits_of(plain_quantile(values, 0.5))
  for fraction in [0.0, 0.995, 1.0, rng.float()] {
    expect bits_of(quantile(values, fraction)) == bits_of(plain_quantile(values, fraction))
  }

  (center, reach) = (F64(rng.below(3)), F64(rng.below(5)) / 2.0)
  expect median_near(values, center, reach)
    == plain_quantile(values.filter(value => (value - center).abs() <= reach), 0.5)
}
