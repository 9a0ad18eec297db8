import random { Rng }

fn faded(frame: Int) -> F64 { 0.7 + 0.3 * (F64(-frame) / 10.0).exp() }

// A fading trace over first..end, whose stated uncertainty is 1%.
fn trace_of(first: Size, end: Size, activity: fn(F64) -> F64) -> List<Condensed> {
  List.filled_by(end - first, at => {
    ratio = faded(first + at) * activity(F64(first + at))
    Condensed { elapsed: first + at, ratio, uncertainty: 0.01 * ratio }
  })
}

fn noisy(edit rng: Rng, noise: F64) -> List<Condensed> {
  trace_of(0, 100, _ => 1.0 + noise * rng.normal())
}

fn trend_of(traces: [List<Condensed>]) -> List<Reading> {
  middles = List.filled_by(110, elapsed => Size(elapsed))
  shared_by(traces.map(trace => Row.new(trace, middles)), middles)
}

// The root mean square distance from the true fading, apart from a constant.
fn error_of(trend: [Reading]) -> F64 {
  gaps = trend.map(reading => reading.level - faded(reading.elapsed).ln())
  mean = math.sum(gaps) / F64(gaps.size)
  (math.sum_of(gaps, gap => (gap - mean).powi(2)) / F64(gaps.size)).sqrt()
}

test "regions at different levels can come and go without a step in the trend" {
  trend =
    trend_of([trace_of(0, 30, _ => 0.2), trace_of(0, 40, _ => 3.0), trace_of(20, 100, _ => 1.0)])
  expect trend.size == 100 and error_of(trend) < 1e-9
}

test "a minority's activity isn't in the trend" {
  change = each(-0.3, 0.5)
  silent = trace_of(0, 100, _ => 1.0)
  slow = trace_of(0, 100, frame => 1.0 + change * frame / 100.0)
  early = trace_of(0, 100, frame => 1.0 + change * (-frame / 10.0).exp())
  expect error_of(trend_of([silent, slow, silent, early, silent])) < 1e-4
}

test "averaging lowers the noise, and the trend says how much is left" {
  var rng = random.new(1)
  noise = each(0.01, 0.04)
  trend = trend_of(List.filled_by(9, _ => noisy(edit rng, noise)))
  expect error_of(trend).is_near(noise / 3.0, noise / 10.0)
  expect trend[50].noise.is_near(noise / 3.0, noise / 10.0)
}

test "noisy regions don't drown a bright one" {
  var rng = random.new(1)
  traces = [noisy(edit rng, 0.1), noisy(edit rng, 0.01), noisy(edit rng, 0.1)]
  expect error_of(trend_of(traces)) < 0.015
}
