// Statistics that a minority of active frames can't drag far.
import sorted
import ./ranks

// Normal noise has this many standard deviations to each median absolute deviation.
const sigmas_per_median_deviation = 1.4826

// Returns none if there are no values.
pub fn quantile(values: [F64], fraction: F64) -> F64? {
  if values.is_empty() { return none }
  place = fraction * F64(values.size - 1)
  below = place.floor().to_int(0, values.size - 1) else panic("a fraction is from 0 to 1")
  part_way(ranks.neighbors(values, below, min(below + 1, values.size - 1)), place - F64(below))
}

fn part_way(ends: (F64, F64), fraction: F64) -> F64 {
  found = sorted.quantiles([ends.0, ends.1], [fraction]) else panic("a measurement is never NaN")
  found[0]
}

pub fn median(values: [F64]) -> F64? {
  if values.is_empty() { none } else { halfway(ranks.middle_two(values)) }
}

// The median of the values that are within `reach` of `center`.
pub simd fn median_near(values: [F64], center: F64, reach: F64) -> F64? {
  var below = 0, above = 0
  for value in values {
    below += Int(value - center < -reach)
    above += Int(value - center > reach)
  }

  if below + above == values.size { none } else { halfway(ranks.middle_two(values, below, above)) }
}

fn halfway(middle: (F64, F64)) -> F64 {
  (lower, upper) = middle
  gap = upper - lower
  if gap.is_finite() { upper - gap * 0.5 } else { part_way(middle, 0.5) }
}

// Estimates the standard deviation of the values around `center`.
pub simd fn scatter(values: [F64], center: F64) -> F64? {
  sigmas_per_median_deviation * (try median(values.map(value => (value - center).abs())))
}

expect median([]) is none
expect median([9.0, 1.0, 2.0, 3.0]) == 2.5
expect scatter([1.0, 2.0, 3.0, 4.0, 500.0], 3.0) == 1.4826
