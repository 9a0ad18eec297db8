// Looks for a quick part in the fading, and tells it from activity that most regions share.
//
// Each curve gets a cost for how badly it explains the trend. A reading at rest costs its squared
// distance from the curve, in standard deviations. A spell of activity has a cost of its own,
// whatever its height, so a curve gains nothing by bending toward a rise that it can't follow.
import math
import parallel
import random
import ./fading_curve { Curve, Limits, QuickPart }
import ./least_squares { Bounds }
import ./statistics
import ./stretch { Stretch }
import ./trend { Reading }

// How often spells are expected. If each of many spells had a cost, a curve that missed the rest
// between them would do better than the true one, by joining them into one.
pub table Activity | cost_per_spell: F64 | cost_per_reading: F64 {
  occasional       | 12.0                | 3.0
  repeated         | 0.0                 | 8.0
}

const extra_cost_per_dipping_reading = 1.0
const cost_of_dying_away = 8.0

// A quick part has to stand this many standard deviations above the noise.
const clear_sigmas = 4.0

// Noise is also measured in the sums of this many readings in a row.
const lasting_readings = 5

// A search fits curves to a few random readings, in the hope that some draws miss all activity, and
// then refines the best of those curves.
const draw_count = 150
const refined_draws = 10
const refinements = 4

// The shapes of fading. Each has a cost, since a freer one can mimic more kinds of activity.
//
// `signal` and `reference` are the largest shares that may be lost quickly. A rate here is for the
// whole fitted stretch, so a time constant of a fifth to a fiftieth of it is 5 to 50, less the
// marker's slow rate. The last two rows take in activity that dies away from the first frame, and
// keep fading that's past the usual limits from leaving a false rise.
table Shape       | signal: F64 | reference: F64 | rates: (F64, F64) | dips_from: F64 | cost: F64 {
  even            | 0.0         | 0.0            | (1.0, 1.0)        | 0.0            | 0.0
  quick_signal    | 0.34        | 0.0            | (3.0, 50.0)       | 1e-9           | 8.0
  quick_reference | 0.0         | 0.34           | (3.0, 50.0)       | 0.0            | 8.0
  quick_both      | 0.34        | 0.34           | (1.0, 50.0)       | 0.1            | 18.0
  any_signal      | 0.9         | 0.0            | (1.0, 100.0)      | 1e-9           | 20.0
  any_reference   | 0.0         | 0.9            | (1.0, 100.0)      | 0.0            | 20.0
}

// Returns none unless a quick part stands clearly above the noise.
pub fn fit(measured: [Reading], stretch: Stretch, activity: Activity) -> Curve? {
  // A trend can wander by more than its noise from frame to frame. Every reading would then be in
  // a spell, on the right curve and on a wrong one alike.
  draws = parallel.map(Shape.all, shape => Search { trend: measured, stretch, shape }.draws())
  scatters = parallel.map(
    Shape.all,
    shape => Search { trend: measured, stretch, shape }.least_scatter(draws[Int(shape)]),
  )
  scale = max(scatters.min() else panic("there are shapes"), 1.0)
  trend = measured.map(reading => Reading { ..reading, noise: reading.noise * scale })

  fits = parallel.map(Shape.all, shape => {
    search = Search { trend, stretch, shape }
    search.best(if scale == 1.0 { draws[Int(shape)] } else { search.draws() }, activity)
  })

  best = fits.min_by(found => found.cost) else panic("there are shapes")
  if best.is_clearly_bent() { best.curve } else { none }
}

data Fit { curve: Curve, cost: F64, resting: List<Reading> }

// Compares the curve with the best line through the same readings.
fn Fit.is_clearly_bent(self) -> Bool {
  straight = Limits {
    signal_share: 0.0,
    reference_share: 0.0,
    rate: Bounds { low: 0.0, high: 0.0 },
  }

  line = Curve {}.fitted_to(@resting, straight)
  gain = math.sum_of(@resting, reading => {
    line.height_of(reading).powi(2) - @curve.height_of(reading).powi(2)
  })

  gain > clear_sigmas.powi(2)
}

data Search { trend: [Reading], stretch: read Stretch, shape: Shape }

fn Search.limits(self) -> Limits {
  (slowest, fastest) = @shape.rates
  Limits {
    signal_share: @shape.signal,
    reference_share: @shape.reference,
    rate: Bounds { low: slowest / F64(@stretch.length), high: fastest / F64(@stretch.length) },
  }
}

fn Search.draws(self) -> List<Curve> {
  limits = @limits()
  Bounds { low, high } = limits.rate
  parameter_count = 2 + 2 * [@shape.signal, @shape.reference].count(share => share > 0.0)
  var rng = random.new(1)  // A recording always gets the same answer.
  starts = List.filled_by(draw_count, _ => {
    // Squaring favors the early readings, where a quick part shows.
    var rest = copy @trend[..]
    chosen = List.filled_by(parameter_count + 1, _ => {
      rest.remove((F64(rest.size) * rng.float().powi(2)).to_int() else panic("it's under the size"))
    })

    start = Curve {
      signal: QuickPart { share: @shape.signal / 2.0, rate: low * (high / low).pow(rng.float()) },
      reference: QuickPart {
        share: @shape.reference / 2.0,
        rate: low * (high / low).pow(rng.float()),
      },
    }

    (start, chosen)
  })

  parallel.map(starts, ((start, chosen)) => start.fitted_to(chosen, limits))
}

// The trend's scatter around the curve that most of it is closest to, as a multiple of its noise.
fn Search.least_scatter(self, draws: [Curve]) -> F64 {
  scatters = parallel.map(draws, drawn => @scatter_around(drawn))
  var curve = draws[scatters.find_min_by(scatter => scatter) else panic("there are draws")]
  var near = List<Reading>()
  for _ in 0..refinements {
    limit = 3.0 * @scatter_around(curve)
    near = @trend.filter(reading => curve.height_of(reading).abs() <= limit)
    curve = curve.fitted_to(near, @limits())
  }

  // Noise that lasts for several readings bends a trend more, and shows in their sums.
  squares = math.sum_of(near.chunks(lasting_readings).list(), block => {
    math.sum_of(block, reading => curve.height_of(reading)).powi(2)
  })

  max(@scatter_around(curve), (squares / F64(near.size)).sqrt())
}

fn Search.scatter_around(self, curve: Curve) -> F64 {
  heights = @trend.map(reading => curve.height_of(reading))
  statistics.scatter(heights, 0.0) else panic("a trend has readings")
}

fn Search.best(self, draws: [Curve], activity: Activity) -> Fit {
  var fits = parallel.map(draws, curve => @explain(curve, activity))
  fits.sort_by(found => found.cost)
  for edit found in fits[..refined_draws] {
    for _ in 0..refinements {
      found = @explain(found.curve.fitted_to(found.resting, @limits()), activity)
    }
  }

  fits.min_by(found => found.cost) else panic("there are draws")
}

type State = resting | raised | dipping

fn Activity.cost_of_change(self, from: State, to: State) -> F64 {
  if to is :resting or to == from { 0.0 } else { @cost_per_spell }
}

// `costs` has the least cost so far of being in each state. Returns the state from which `next` is
// cheapest to reach, and that cost.
fn Activity.cheapest_way(self, costs: [F64; 3], next: State) -> (State, F64) {
  var best = (State.resting, F64.infinity())
  for state in State.all {
    cost = costs[Int(state)] + @cost_of_change(state, next)
    if cost < best.1 { best = (state, cost) }
  }

  best
}

// Finds the cheapest way to divide the trend into rest and spells of activity, by Viterbi's
// algorithm.
fn Search.explain(self, curve: Curve, activity: Activity) -> Fit {
  heights = @trend.map(reading => curve.height_of(reading))
  var history = List<[F64; 3]>(), costs = [0.0, F64.infinity(), F64.infinity()]
  for at, height in heights {
    active = if height > 0.0 { State.raised } else { State.dipping }
    var spell = activity.cheapest_way(costs, active).1 + activity.cost_per_reading
    if at == 0 { spell += @opening_cost(heights) }
    if active is :dipping { spell += @dip_cost(@trend[at], activity) }
    costs = [
      activity.cheapest_way(costs, :resting).1 + height * height,
      F64.infinity(),
      F64.infinity(),
    ]
    costs[Int(active)] = spell
    history.push(costs)
  }

  var resting = List<Reading>(), state = State.resting
  for at, past in reverse history {
    state = activity.cheapest_way(past, state).0
    if state is :resting { resting.push(@trend[at]) }
  }

  Fit { curve, cost: @shape.cost + activity.cheapest_way(costs, :resting).1, resting }
}

// A quick part could mimic a rise's decay, or a lasting step, by calling the rest before it a dip.
// So its dips cost more, and can't come before the fraction of the stretch in `dips_from`. But
// repeated responses may be dips, anywhere after the first reading.
fn Search.dip_cost(self, reading: Reading, activity: Activity) -> F64 {
  if @shape is :even { return 0.0 }
  fraction = F64(reading.elapsed - @trend[0].elapsed) / F64(@stretch.length)
  if activity is :repeated and fraction > 0.0 { return 0.0 }
  if fraction < @shape.dips_from { F64.infinity() } else { extra_cost_per_dipping_reading }
}

// A quick part that's gone in a few frames would make a cheap spell. So a spell costs more if it's
// clearly dying away from the first reading.
fn Search.opening_cost(self, heights: [F64]) -> F64 {
  distances = List.filled_by(3, at => heights[at].abs() * @trend[at].noise)
  drop = (distances[0] - min(distances[1], distances[2])) / @trend[0].noise
  min(max(drop, 0.0).powi(2) / 2.0, cost_of_dying_away)
}
