// Looks for a quick part in the fading, and tells it from activity that most regions share.
//
// Each curve gets a cost for how badly it explains the trend. A reading at rest costs its squared
// distance from the curve, in standard deviations. A spell of activity has a price of its own,
// whatever its height, so a curve gains nothing by bending toward a rise that it can't follow.
import math
import random
import ./fading_curve { Curve, Limits, QuickPart }
import ./least_squares { Bounds }
import ./statistics
import ./trend { Reading }

const cost_per_spell = 12.0
const cost_per_active_reading = 3.0

// A quick part has to stand this many standard deviations above the noise.
const clear_sigmas = 4.0

// A search fits curves to a few random readings, in the hope that some draws miss all activity, and
// then refines the best of those curves.
const draws = 100
const readings_per_draw = 7
const refined_draws = 8

// The shapes of fading. Each has a price, since a freer one can mimic more kinds of activity.
//
// A rate here is for the whole fitted stretch, so a time constant of a fifth to a fiftieth of it is
// 5 to 50, less the marker's slow rate. The last row also takes in activity that dies away from the
// first frame.
//
// A curve could pass for a rise's decay by calling the rest before it a dip, so `no_dips_before` is
// the fraction of the stretch in which it may not.
table Shape | signal_share: F64 | reference_share: F64 | min_rate: F64 | max_rate: F64
    | no_dips_before: F64 | price: F64 {
  even            | 0.0  | 0.0  | 1.0 | 1.0   | 0.0   | 0.0
  quick_signal    | 0.34 | 0.0  | 3.0 | 50.0  | 0.001 | 8.0
  quick_reference | 0.0  | 0.34 | 3.0 | 50.0  | 0.0   | 8.0
  quick_both      | 0.9  | 0.5  | 1.0 | 100.0 | 0.2   | 22.0
}

// Returns none unless a quick part stands clearly above the noise.
pub fn fit(trend: [Reading], stretch: Size) -> Curve? {
  fits = Shape.all.map(shape => Search { trend, stretch: F64(stretch), shape }.best())
  best = fits.min_by(found => found.cost) else panic("there are shapes")
  if is_clearly_bent(best, trend) { best.curve } else { none }
}

// Compares the curve with the best line through the same readings. The noise is the trend's scatter
// around the curve, or the readings' own if that's larger.
fn is_clearly_bent(found: Fit, trend: [Reading]) -> Bool {
  line = Curve {}.fitted_to(found.resting, Limits {
    signal_share: 0.0,
    reference_share: 0.0,
    rate: Bounds { low: 0.0, high: 0.0 },
  })

  gain = math.sum_of(found.resting, reading => {
    line.height_of(reading).powi(2) - found.curve.height_of(reading).powi(2)
  })

  heights = trend.map(reading => found.curve.height_of(reading))
  scatter = statistics.scatter(heights, 0.0) else panic("a trend has readings")
  gain > (clear_sigmas * max(scatter, 1.0)).powi(2)
}

data Fit { curve: Curve, cost: F64, resting: List<Reading> }

data Search { trend: [Reading], stretch: F64, shape: Shape }

fn Search.limits(self) -> Limits {
  Limits {
    signal_share: @shape.signal_share,
    reference_share: @shape.reference_share,
    rate: Bounds { low: @shape.min_rate / @stretch, high: @shape.max_rate / @stretch },
  }
}

fn Search.best(self) -> Fit {
  var rng = random.new(1)  // A recording always gets the same answer.
  var fits = List.filled_by(draws, _ => @explain(@draw(edit rng)))
  fits.sort_by(found => found.cost)
  refined = fits[..refined_draws].map(found => @refine(found))
  refined.min_by(found => found.cost) else panic("there are draws")
}

fn Search.draw(self, edit rng: random.Rng) -> Curve {
  limits = @limits()
  rates =
    List.filled_by(2, _ => limits.rate.low * (limits.rate.high / limits.rate.low).pow(rng.float()))
  start = Curve {
    signal: QuickPart { share: limits.signal_share / 3.0, rate: rates[0] },
    reference: QuickPart { share: limits.reference_share / 3.0, rate: rates[1] },
  }

  // Squaring favors the early readings, where a quick part shows.
  var chosen = List<Reading>()
  while chosen.size < readings_per_draw {
    at = (F64(@trend.size) * rng.float().powi(2)).to_int() else panic("it's under the size")
    chosen.push_unique(@trend[at])
  }

  start.fitted_to(chosen, limits)
}

// Fits the curve to the readings that are at rest on it, until those stay the same.
fn Search.refine(self, take first: Fit) -> Fit {
  var found = first
  loop {
    next = @explain(found.curve.fitted_to(found.resting, @limits()))
    if not (next.cost < found.cost - 0.1) { return next }
    found = next
  }
}

type State = resting | raised | dipping

// Finds the cheapest way to divide the trend into rest and spells of activity, by Viterbi's
// algorithm.
fn Search.explain(self, curve: Curve) -> Fit {
  // For each reading, the least cost so far of being in each state.
  var totals = List<[F64; 3]>(), costs = [0.0, cost_per_spell, cost_per_spell]
  for reading in @trend {
    height = curve.height_of(reading)
    may_dip = F64(reading.frame - @trend[0].frame) >= @shape.no_dips_before * @stretch
    least = min(costs[0], min(costs[1], costs[2]))
    active = if height > 0.0 { State.raised } else { State.dipping }
    spell = min(costs[Int(active)], least + cost_per_spell) + cost_per_active_reading
    costs = [least + height * height, F64.infinity(), F64.infinity()]
    if active is :raised or may_dip { costs[Int(active)] = spell }
    totals.push(costs)
  }

  var resting = List<Reading>(), later = State.resting
  for at, total in reverse totals {
    later = State.all.min_by(state => {
      total[Int(state)] + if later is :resting or later == state { 0.0 } else { cost_per_spell }
    }) else panic("there are states")

    if later is :resting { resting.push(@trend[at]) }
  }

  Fit { curve, cost: @shape.price + min(costs[0], min(costs[1], costs[2])), resting }
}
