import random

test "a mean, its error and its p, worked by hand" {
  estimate = Estimate.of([1.0, 2.0, 6.0])
  expect estimate.mean == 3.0 and estimate.error?.is_near((7.0 / 3.0).sqrt(), 1e-15) == true
  expect estimate.p()?.is_near(1.0 - (27.0 / 41.0).sqrt(), 1e-12) == true
  expect Estimate.of([5.0]) == Estimate { count: 1, mean: 5.0, error: none }
  expect Estimate.of([5.0]).p() is none and Estimate.of([-1.0, 1.0]).p() == 1.0
}

test "equal values have no error, and a p of 0 unless they're zero" {
  (value, count) = (each(0.1, -0.7, 1e-9, 0.0), each(2..12))
  estimate = Estimate.of(List.filled(count, value))
  expect estimate == Estimate { count, mean: value, error: 0.0 }
  expect estimate.p() == if value == 0.0 { 1.0 } else { 0.0 }
}

expect mean_of([0.1, 0.2, 0.3]) == mean_of([0.3, 0.2, 0.1])

test "p is 0.01 at the published values of t" {
  (freedom, t) =
    each((2.0, 9.924843), (4.0, 4.604095), (9.0, 3.249836), (30.0, 2.749996), (1e7, 2.575830))
  expect both_tails(t, freedom).is_near(0.01, 2e-8)
  expect both_tails(-t, freedom) == both_tails(t, freedom)
}

// With t = sqrt(freedom) / tan(angle), the density is a power of the angle's sine. This integrates
// that from 0, by Simpson's rule.
fn area_to(angle: F64, freedom: F64) -> F64 {
  steps = 20_000
  var total = 0.0
  for at in 0..=steps {
    weight = if at == 0 or at == steps { 1.0 } else { F64(2 + 2 * (at % 2)) }
    total += weight * (angle * F64(at) / F64(steps)).sin().pow(freedom - 1.0)
  }

  total * angle
}

test "p is the area of the tails to eight digits, however small it is" (seed: u32) {
  var rng = random.new(seed)
  freedom = F64(1 + rng.below(2 << rng.below(8)))
  t = 10.0.pow(6.0 * rng.float() - 4.0 + if freedom < 20.0 { 7.0 * rng.float() } else { 0.0 })
  area = area_to(freedom.sqrt().atan2(t), freedom) / area_to(math.pi / 2.0, freedom)
  expect both_tails(t, freedom).is_near(area, 1e-8 * area)
}
