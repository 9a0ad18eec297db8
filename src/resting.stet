// Tells the frames in which each region rests, supposing that some curve is the true fading.
//
// A trace here is a region's uncorrected samples from the fitted stretch, in order. It isn't empty,
// and its ratios are positive. Each pass over the traces asks for them again, and keeps only a
// summary of each.
import parallel
import ./fading_curve { Curve }
import ./statistics
import ./stretch { PlacedTrace, Stretch }
import ./trend { min_noise }

// Most regions have to rest for over half of each of this many equal parts of the fitted stretch.
const part_count = 20

// Noise alone can put a sample this many standard deviations from rest, and a response goes
// further.
const resting_sigmas = 3.0
const response_sigmas = 4.0

// A fit may leave a silent region this far from rest.
const tolerance = 0.01

// Where the curve is off, a resting sample can be this many times as far out as is usual there.
const leeway = 1.5

// Responses are repeated if this share of the regions have this many. Even a minority's can reach
// the trend, when another minority is changing slowly.
const min_responding_share = 0.25
const min_responses = 3

// The regions' votes are counted in this many groups, which the cores share.
const vote_groups = 32

// A region's resting ratio, and its scatter as a fraction of that.
data Level { rest: F64, scatter: F64 }

// One region's samples, corrected by the curve and divided by its rest. `edges` has the positions
// at which they're divided into the parts of the stretch.
data Corrected { trace: PlacedTrace, edges: List<Size>, level: Level }

inline fn height_of(ratio: F64) -> F64 { ratio - 1.0 }

// One for each place.
fn corrections_for(curve: Curve, stretch: Stretch) -> List<F64> {
  stretch.elapsed_at.map(elapsed => (-curve.change_by(elapsed)).exp())
}

simd fn Level.of(uncorrected: [F64], factors: [F64]) -> Level {
  require factors.size == uncorrected.size

  ratios = List.filled_by(factors.size, at => uncorrected[at] * factors[at])
  middle = statistics.median(ratios) else panic("a trace has samples")
  scatter = statistics.scatter(ratios, middle) else panic("a trace has samples")

  // If a region is active for nearly half the time, its median is at the edge of its noise.
  rest =
    statistics.median_near(ratios, middle, 2.0 * scatter) else panic("half of them are that near")
  Level { rest, scatter: max(scatter / rest, min_noise) }
}

// `known` saves finding the level again.
simd fn Corrected.new(
  take trace: PlacedTrace,
  corrections: [F64],
  known: Level? = none,
) -> Corrected {
  PlacedTrace { places, ratios, uncertainties } = take trace
  factors = if places.size == corrections.size {
    copy corrections
  } else {
    places.map(place => corrections[place])
  }

  level = known else Level.of(ratios, factors)
  scales = factors.map(factor => factor / level.rest)
  edges: List<Size> = List.filled_by(part_count + 1, part => {
    places.partition_point(place => place * part_count < part * corrections.size)
  })

  Corrected {
    trace: PlacedTrace {
      places,
      ratios: times(ratios, scales),
      uncertainties: times(uncertainties, scales),
    },
    edges,
    level,
  }
}

inline fn times(take values: List<F64>, factors: [F64]) -> List<F64> {
  require factors.size == values.size

  for at, edit value in values { value *= factors[at] }
  values
}

fn Corrected.ratios_in(self, part: Size) -> [F64] { @trace.ratios[@edges[part]..@edges[part + 1]] }

// Activity inflates the scatter, and a trace can be far smoother than its uncertainty says.
inline fn Corrected.noise_at(self, at: Size) -> F64 {
  if @trace.uncertainties[at] < @level.scatter { @trace.uncertainties[at] } else { @level.scatter }
}

// Tells rest from activity. The worse the guess at the fading is in some part of the stretch, the
// more is taken for rest there, so that a fit can improve on it.
pub type Finder { corrections: List<F64>, levels: List<Level>, bands: List<Band?> }

pub fn Finder.new(
  stretch: Stretch,
  guess: Curve,
  count: Size,
  trace_of: pure fn(Size) -> PlacedTrace,
) -> Finder {
  corrections = corrections_for(guess, stretch)
  poll = parallel.fold(
    count,
    vote_groups,
    Poll { by_place: List.filled(stretch.place_count(), 0) },
    (edit so_far, at) => so_far.add(Corrected.new(trace_of(at), corrections)),
    (edit so_far, take later) => so_far.append(later),
  )

  bands = bands_of(
    poll.quiet_parts(),
    count,
    at => Corrected.new(trace_of(at), corrections, poll.levels[at]),
  )
  Finder { corrections, levels: poll.levels, bands }
}

// The resting samples of trace number `at`, corrected by the guess and on a scale of their own.
pub fn Finder.without_activity(self, at: Size, take trace: PlacedTrace) -> PlacedTrace {
  Corrected.new(trace, @corrections, @levels[at]).within(@bands)
}

// The regions' levels, and how many more of them are at rest than not in each place.
data Poll { levels: List<Level> = [], by_place: List<Int> }

simd fn Poll.add(edit self, region: Corrected) {
  @levels.push(region.level)
  votes = List.filled_by(region.trace.size(), at => {
    if height_of(region.trace.ratios[at]).abs() <= resting_sigmas * region.noise_at(at) {
      1
    } else {
      -1
    }
  })

  for at, place in region.trace.places { @by_place[place] += votes[at] }
}

fn Poll.append(edit self, take later: Poll) {
  @levels += later.levels
  for place, votes in later.by_place { @by_place[place] += votes }
}

// Whether most regions are at rest in most frames of each part. If they take turns, that can be so
// though each of them is active for most of it.
fn Poll.quiet_parts(self) -> List<Bool> {
  var by_part = List.filled(part_count, 0)
  for place, votes in @by_place {
    by_part[place * part_count / @by_place.size] += if votes > 0 { 1 } else { -1 }
  }

  by_part.map(votes => votes > 0)
}

// The heights at which most regions spend most of one part of the stretch.
data Band { middle: F64, reach: F64 }

// A part that isn't quiet has no band if no region was measured in it.
fn bands_of(is_quiet: [Bool], count: Size, region_at: pure fn(Size) -> Corrected) -> List<Band?> {
  middles =
    usual(is_quiet.map(quiet => if quiet { none } else { some(0.0) }), count, region_at, gap => gap)
  distances = usual(middles, count, region_at, gap => gap.abs())
  List.filled_by(part_count, part => {
    if is_quiet[part] { return some(Band { middle: 0.0, reach: 0.0 }) }
    some(Band { middle: try middles[part], reach: leeway * (try distances[part]) })
  })
}

// For each part that has a center, the usual `measure` of a height above that. Each region's own
// median comes first, so the regions needn't rest at the same times.
fn usual(
  centers: [F64?],
  count: Size,
  region_at: pure fn(Size) -> Corrected,
  measure: pure fn(F64) -> F64,
) -> List<F64?> {
  if centers.all(center => center is none) { return centers }
  by_region = parallel.filled_by(count, at => {
    region = region_at(at)
    List.filled_by(part_count, part => {
      center = try centers[part]
      statistics.median(region.ratios_in(part).map(ratio => measure(height_of(ratio) - center)))
    })
  })

  parallel.filled_by(
    part_count,
    part => statistics.median(by_region.filter_map(medians => medians[part])),
  )
}

// The samples that are kept move up over the others.
simd fn Corrected.within(take self, bands: [Band?]) -> PlacedTrace {
  var kept: Size = 0
  for part in 0..part_count {
    band = bands[part] else continue
    start = @edges[part]
    var is_kept = List.filled_by(@edges[part + 1] - start, at => {
      distance = (height_of(@trace.ratios[start + at]) - band.middle).abs()
      Int((distance <= band.reach) | (distance <= resting_sigmas * @noise_at(start + at)))
    })

    // A region that only passes through the band isn't resting.
    first = is_kept.find(1) else continue
    if 2 * is_kept.count(flag => flag == 1) < is_kept.size { continue }

    // What comes before the first rest may be a quick part that the guess has missed.
    if part == 0 { is_kept[..first].fill(1) }
    kept = @trace.move_up(kept, start, is_kept)
  }

  @trace.first_samples(kept)
}

// What one region shows of repeated responses, and how many samples it has in each part.
data Signs {
  responds: Bool,
  dips_alone: Bool,
  resting: [Int; part_count],
  measured: [Int; part_count],
}

// Whether correcting by `curve` shows repeated responses, with enough rest between them.
pub fn shows_repeated_responses(
  stretch: Stretch,
  curve: Curve,
  count: Size,
  trace_of: pure fn(Size) -> PlacedTrace,
) -> Bool {
  corrections = corrections_for(curve, stretch)
  all = parallel.filled_by(count, at => Corrected.new(trace_of(at), corrections).signs())

  // If half of the regions rest for half of a part, that's a quarter of its samples.
  for part in 0..part_count {
    if 4 * all.sum(signs => signs.resting[part]) < all.sum(signs => signs.measured[part]) {
      return false
    }
  }

  F64(all.count(signs => signs.responds)) / F64(count) >= min_responding_share
    and F64(all.count(signs => signs.dips_alone)) / F64(count) <= 0.5
}

simd fn Corrected.signs(self) -> Signs {
  limit = max(tolerance, resting_sigmas * @level.scatter)
  var resting = [0; part_count], measured = [0; part_count]
  for part in 0..part_count {
    resting[part] = @ratios_in(part).count(ratio => height_of(ratio).abs() <= limit)
    measured[part] = @ratios_in(part).size
  }

  Signs { responds: @responds_repeatedly(), dips_alone: @has_lone_early_dip(), resting, measured }
}

// A response that saturates may leave only a gap.
fn Corrected.responds_repeatedly(self) -> Bool {
  places = @trace.places
  var gaps = 0
  if places[places.size - 1] - places[0] >= places.size {
    for at in 1..places.size { gaps += Int(places[at] > places[at - 1] + 1) }
  }

  @has_spells(min_responses - gaps, height => height.abs())
}

// A spell lasts until its `depth` is well within the noise, so that noise can't split a slow one.
fn Corrected.has_spells(self, wanted: Int, depth: fn(F64) -> F64) -> Bool {
  var count = 0, is_in_spell = false
  for at, ratio in @trace.ratios {
    if count >= wanted { break }
    sigmas = depth(height_of(ratio)) / @noise_at(at)
    if sigmas > response_sigmas and not is_in_spell { count += 1 }
    is_in_spell = sigmas > if is_in_spell { 1.0 } else { response_sigmas }
  }

  count >= wanted
}

// A quick part can mimic an early rise's decay, by making a dip of the rest before it. A stimulus
// that really lowers the ratio does so repeatedly.
fn Corrected.has_lone_early_dip(self) -> Bool {
  for at in 0..@edges[part_count / 10] {
    // That rest may be just the first frame, so it needs less to count.
    sigmas = if @trace.places[at] == 0 { resting_sigmas } else { response_sigmas }
    if height_of(@trace.ratios[at]) < -max(tolerance, sigmas * @noise_at(at)) {
      return not @has_spells(min_responses, height => -height)
    }
  }

  false
}
