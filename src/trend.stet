// The course that most regions' ratios share, which is what fading is fitted to.
import math
import parallel
import ./ranks
import ./statistics
import ./survey { Bins, Condensed }

// Two levels this many standard deviations apart aren't the same.
const apart_sigmas = 3.0

// Activity that's too weak to see in one region still shifts the average of many. So an average
// counts as no better than this fraction of one region's noise.
const min_averaged_noise = 0.3

// Even a trace with no noise is only as exact as whole counts are. This is a fraction of a ratio.
pub const min_noise = 1e-4

// A region's distance from the others is measured over this many bins at a time. Noise alone
// keeps it under `steady_sigmas` on average.
const block_bins = 10
const steady_sigmas = 0.55

// This many of a row's entries fill one line of the cache, which is asked for some rows ahead.
const bins_together = 4
const rows_ahead = 16

// A ratio's logarithm, give or take a constant, and its standard deviation.
pub data Reading { elapsed: Size, level: F64, noise: F64 }

pub fn Reading.of(sample: Condensed) -> Reading {
  Reading {
    elapsed: sample.elapsed,
    level: sample.ratio.ln(),
    noise: sample.uncertainty / sample.ratio,
  }
}

// One region, with an entry for each bin of the trend. Where it wasn't measured, its noise is 0.
pub type Row { entries: List<Entry> }

data Entry { level: F64 = 0.0, noise: F64 = 0.0 }

inline fn Entry.is_measured(self) -> Bool { @noise > 0.0 }

// Returns a reading for each bin that any row has. The rows were all made for `all_elapsed`.
pub fn shared_by(take rows: List<Row>, all_elapsed: [Size]) -> List<Reading> {
  kept = List
    .filled_by(all_elapsed.size, at => at)
    .filter(at => rows.any(row => row.entries[at].is_measured()))
  elapsed = kept.map(at => all_elapsed[at])
  if kept.size < all_elapsed.size {
    for edit row in rows { row.entries = kept.map(at => row.entries[at]) }
  }

  // Each region rests at its own level, and may be missing from some bins. So their levels and
  // the trend are found from each other in turn.
  var levels = summed_steps(rows, elapsed.size), shared = List<Entry>()
  for _ in 0..2 {
    rows.parallel_each((_, edit row) => row.align(levels))
    shared = consensus(rows, elapsed.size)
    levels = shared.map(entry => entry.level)
  }

  trend = List.filled_by(elapsed.size, at => Reading {
    elapsed: elapsed[at],
    level: levels[at],
    noise: shared[at].noise,
  })

  // Some noise, such as a lamp's flicker, is the same in every region, and doesn't average out.
  scale = max(roughness(trend), 1.0)
  trend.map(reading => Reading { ..reading, noise: reading.noise * scale })
}

// Returns none if the trace is in too few bins to show a trend.
pub fn Row.of(trace: [Condensed], bins: Bins) -> Row? {
  if trace.size >= survey.min_samples { Row.new(trace, bins.middles) } else { none }
}

// A trace needs three samples or more, in order, with positive ratios. `elapsed` has each bin's
// middle, and each sample is at one of those.
fn Row.new(trace: [Condensed], elapsed: [Size]) -> Row {
  stated = trace.map(Reading.of)

  // A short trace can be smooth by chance, so its uncertainty stands unless it's far smoother. A
  // twentieth always stands, for the rounding of a region's few counts.
  seen = roughness(stated)
  scale = max(seen, (4.0 * seen).clamp(0.05, 1.0))
  var entries = List.filled(elapsed.size, Entry {}), at = 0
  for reading in stated {
    while elapsed[at] < reading.elapsed { at += 1 }
    entries[at] = Entry { level: reading.level, noise: max(reading.noise * scale, min_noise) }
  }

  Row { entries }
}

// How far readings usually are from the line between their neighbors, as a multiple of what their
// noise would explain. Neither fading nor brief activity adds much to that.
fn roughness(readings: [Reading]) -> F64 {
  kinks = List.filled_by(readings.size - 2, at => {
    (before, middle, after) = (readings[at], readings[at + 1], readings[at + 2])
    along = F64(middle.elapsed - before.elapsed) / F64(after.elapsed - before.elapsed)
    kink = middle.level - before.level - along * (after.level - before.level)
    kink / (middle.noise * (1.0 + along.powi(2) + (1.0 - along).powi(2)).sqrt())
  })

  statistics.scatter(kinks, 0.0) else panic("a trace has three samples")
}

// Sums up each bin from what `pick` finds there in each row. Neighboring bins are picked
// together, since a row is slow to fetch from memory.
inline fn by_bin<T: Plain, U: Plain>(
  rows: [Row],
  bin_count: Size,
  pick: pure fn(Size, [Entry], Size) -> T?,
  sum_up: pure fn(Size, [T]) -> U,
) -> List<U> {
  parallel
    .filled_by(bin_count.ceil_div(bins_together), group => {
      start = group * bins_together
      var columns = List.filled(min(bins_together, bin_count - start), List<T>())
      for edit column in columns { column.reserve(rows.size) }
      for region, row in rows {
        if rows.get(region + rows_ahead) is some(later) { later.entries.prefetch(start) }
        for k, edit column in columns {
          if pick(region, row.entries, start + k) is some(found) { column.push(found) }
        }
      }

      List.filled_by(columns.size, k => sum_up(start + k, columns[k]))
    })
    .flatten()
}

// A first guess at the trend, from the regions' changes, which don't depend on their levels.
fn summed_steps(rows: [Row], bin_count: Size) -> List<F64> {
  var levels = by_bin(
    rows,
    bin_count,
    (_, entries, at) => step_to(entries, at),
    (_, steps) => statistics.median(steps) else 0.0,
  )
  for at in 1..bin_count { levels[at] += levels[at - 1] }
  levels
}

inline fn step_to(entries: [Entry], at: Size) -> F64? {
  if at == 0 or not entries[at].is_measured() or not entries[at - 1].is_measured() { return none }
  entries[at].level - entries[at - 1].level
}

inline fn Row.map_measured(self, f: fn(Size, Entry) -> F64) -> List<F64> {
  var found = List<F64>()
  found.reserve(@entries.size)
  for at, entry in @entries {
    if entry.is_measured() { found.push(f(at, entry)) }
  }

  found
}

fn Row.align(edit self, levels: [F64]) {
  gap = statistics.median(@map_measured((at, entry) => entry.level - levels[at]))
    else panic("a trace has samples")
  for edit entry in @entries { entry.level -= gap }
}

// The middle region of each bin is safe from a minority, but noisy, and a minority's slow change
// still tugs at it. So it only decides which of the steady regions are averaged.
fn consensus(rows: [Row], bin_count: Size) -> List<Entry> {
  middles = by_bin(
    rows,
    bin_count,
    (_, entries, at) => {
      if entries[at].is_measured() { some(entries[at]) } else { none }
    },
    (_, column) => middle_of(column),
  )
  distances = parallel.map(rows, row => row.distance_from(middles))
  limit = max(statistics.median(distances) else panic("there's a trace"), steady_sigmas)
  by_bin(
    rows,
    bin_count,
    (region, entries, at) => {
      is_near = distances[region] <= limit
        and entries[at].is_measured()
        and entries[at].sigmas_above(middles[at]).abs() <= apart_sigmas
      if is_near { some(entries[at]) } else { none }
    },
    (at, near) => average(near) else middles[at],
  )
}

// Of two in the middle this takes the lower, since activity raises a ratio.
fn middle_of(column: [Entry]) -> Entry {
  (level, _) = ranks.middle_two(column.map(entry => entry.level))
  (_, noise) = ranks.middle_two(column.map(entry => entry.noise))
  Entry { level, noise: noise / F64(column.size.ceil_div(2)).sqrt() }
}

inline fn Entry.sigmas_above(self, other: Entry) -> F64 {
  (@level - other.level) / (@noise * @noise + other.noise * other.noise).sqrt()
}

// In standard deviations. No block counts for more than being apart, however high a rise in it is.
fn Row.distance_from(self, middles: [Entry]) -> F64 {
  gaps = @map_measured((at, entry) => entry.sigmas_above(middles[at]))
  blocks = gaps.chunks(block_bins).filter_map(block => statistics.median(block))
  math.sum_of(blocks, gap => min(gap.abs(), apart_sigmas)) / F64(blocks.size)
}

// Weights the readings of one bin by their precision.
fn average(column: [Entry]) -> Entry? {
  if column.is_empty() { return none }
  weight = math.sum_of(column, entry => 1.0 / (entry.noise * entry.noise))
  level = math.sum_of(column, entry => entry.level / (entry.noise * entry.noise)) / weight
  usual_noise = math.sum_of(column, entry => 1.0 / entry.noise) / weight
  Entry { level, noise: max(1.0 / weight.sqrt(), min_averaged_noise * usual_noise) }
}
