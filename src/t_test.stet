// A mean, its standard error, and Student's test of whether it's zero.
import math

// Equal values have just that mean, and the order of others doesn't matter. Rounding would
// otherwise give a flat trace the same tiny response in every trial, and so a `p` of 0.
pub fn mean_of(values: [F64]) -> F64 {
  require values.size > 0

  first = values[0]
  if values.all(value => value == first) {
    first
  } else {
    math.exact_sum(values) / F64(values.size)
  }
}

// One value has no error.
pub data Estimate { count: Size, mean: F64, error: F64? }

pub fn Estimate.of(values: [F64]) -> Estimate {
  (count, mean) = (values.size, mean_of(values))
  if count == 1 { return Estimate { count, mean, error: none } }
  variance = math.sum_of(values, value => (value - mean) * (value - mean)) / F64(count - 1)
  Estimate { count, mean, error: (variance / F64(count)).sqrt() }
}

// The chance of a mean this far from zero, either way, if the true one is zero.
pub fn Estimate.p(self) -> F64? {
  error = try @error
  if @mean == 0.0 { return 1.0 }
  if error == 0.0 { 0.0 } else { both_tails(@mean / error, F64(@count - 1)) }
}

// This is the regularized incomplete beta function. Its fraction only settles quickly on one side
// of the distribution's peak, so the other is found by symmetry.
fn both_tails(t: F64, freedom: F64) -> F64 {
  (a, b) = (freedom / 2.0, 0.5)
  (x, rest) = (freedom / (freedom + t * t), t * t / (freedom + t * t))
  front = ((a + b).ln_gamma() - a.ln_gamma() - b.ln_gamma() + a * x.ln() + b * rest.ln()).exp()
  if x < (a + 1.0) / (a + b + 2.0) {
    front * beta_fraction(x, a, b) / a
  } else {
    1.0 - front * beta_fraction(rest, b, a) / b
  }
}

// Evaluates the continued fraction of Abramowitz and Stegun's 26.5.8, by Lentz's method.
fn beta_fraction(x: F64, a: F64, b: F64) -> F64 {
  var above = 1.0, below = 1.0 / (1.0 - (a + b) * x / (a + 1.0)), m = 1.0
  var fraction = below, step = 0.0
  while (step - 1.0).abs() > 1e-13 {
    even = m * (b - m) * x / ((a + 2.0 * m - 1.0) * (a + 2.0 * m))
    odd = -(a + m) * (a + b + m) * x / ((a + 2.0 * m) * (a + 2.0 * m + 1.0))
    for term in [even, odd] {
      above = 1.0 + term / above
      below = 1.0 / (1.0 + term * below)
      step = above * below
      fraction *= step
    }

    m += 1.0
  }

  fraction
}
