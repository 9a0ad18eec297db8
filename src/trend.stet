// The course that most regions' ratios share, which is what fading is fitted to.
import math
import parallel
import ./ranks
import ./series { Sample }
import ./statistics

// Two levels this many standard deviations apart aren't the same.
const apart_sigmas = 3.0

// Activity that's too weak to see in one region still shifts the average of many. So an average
// counts as no better than this fraction of one region's noise.
const min_averaged_noise = 0.3

// Even a trace with no noise is only as exact as whole counts are. This is a fraction of a ratio.
pub const min_noise = 1e-4

// A region's distance from the others is measured over this many frames at a time. Noise alone
// keeps it under `steady_sigmas` on average.
const block_frames = 10
const steady_sigmas = 0.55

// This many of a row's places fill one line of the cache, which is asked for some rows ahead.
const frames_together = 4
const rows_ahead = 16

// A ratio's logarithm, give or take a constant, and its standard deviation.
pub data Reading { frame: Size, level: F64, noise: F64 }

pub fn Reading.of(sample: Sample) -> Reading {
  Reading {
    frame: sample.frame,
    level: sample.ratio.ln(),
    noise: sample.uncertainty / sample.ratio,
  }
}

// One region, with a place for each frame of the trend. Where it wasn't measured, its noise is 0.
pub type Row { places: List<Place> }

data Place { level: F64 = 0.0, noise: F64 = 0.0 }

inline fn Place.is_measured(self) -> Bool { @noise > 0.0 }

// Returns a reading for each frame that any row has. The rows were all made for `all_frames`.
pub fn shared_by(take rows: List<Row>, all_frames: [Size]) -> List<Reading> {
  kept = List
    .filled_by(all_frames.size, at => at)
    .filter(at => rows.any(row => row.places[at].is_measured()))
  frames = kept.map(at => all_frames[at])
  if kept.size < all_frames.size {
    for edit row in rows { row.places = kept.map(at => row.places[at]) }
  }

  // Each region rests at its own level, and may be missing from some frames. So their levels and
  // the trend are found from each other in turn.
  var levels = summed_steps(rows, frames.size), shared = List<Place>()
  for _ in 0..2 {
    rows.parallel_each((_, edit row) => row.align(levels))
    shared = consensus(rows, frames.size)
    levels = shared.map(place => place.level)
  }

  trend = List.filled_by(frames.size, at => Reading {
    frame: frames[at],
    level: levels[at],
    noise: shared[at].noise,
  })

  // Some noise, such as a lamp's flicker, is the same in every region, and doesn't average out.
  scale = max(roughness(trend), 1.0)
  trend.map(reading => Reading { ..reading, noise: reading.noise * scale })
}

// A trace needs three samples or more, in order, with positive ratios. Each is at one of `frames`.
pub fn Row.new(trace: [Sample], frames: [Size]) -> Row {
  stated = trace.map(Reading.of)

  // A short trace can be smooth by chance, so its uncertainty stands unless it's far smoother. A
  // twentieth always stands, for the rounding of a region's few counts.
  seen = roughness(stated)
  scale = max(seen, (4.0 * seen).clamp(0.05, 1.0))
  var places = List.filled(frames.size, Place {}), at = 0
  for reading in stated {
    while frames[at] < reading.frame { at += 1 }
    places[at] = Place { level: reading.level, noise: max(reading.noise * scale, min_noise) }
  }

  Row { places }
}

// How far readings usually are from the line between their neighbors, as a multiple of what their
// noise would explain. Neither fading nor brief activity adds much to that.
fn roughness(readings: [Reading]) -> F64 {
  kinks = List.filled_by(readings.size - 2, at => {
    (before, middle, after) = (readings[at], readings[at + 1], readings[at + 2])
    along = F64(middle.frame - before.frame) / F64(after.frame - before.frame)
    kink = middle.level - before.level - along * (after.level - before.level)
    kink / (middle.noise * (1.0 + along.powi(2) + (1.0 - along).powi(2)).sqrt())
  })

  statistics.scatter(kinks, 0.0) else panic("a trace has three samples")
}

// Sums up each frame from what `pick` finds there in each row. Neighboring frames are picked
// together, since a row is slow to fetch from memory.
inline fn by_frame<T: Plain, U: Plain>(
  rows: [Row],
  frame_count: Size,
  pick: pure fn(Size, [Place], Size) -> T?,
  sum_up: pure fn(Size, [T]) -> U,
) -> List<U> {
  parallel
    .filled_by(frame_count.ceil_div(frames_together), group => {
      start = group * frames_together
      var columns = List.filled(min(frames_together, frame_count - start), List<T>())
      for edit column in columns { column.reserve(rows.size) }
      for region, row in rows {
        if rows.get(region + rows_ahead) is some(later) { later.places.prefetch(start) }
        for k, edit column in columns {
          if pick(region, row.places, start + k) is some(found) { column.push(found) }
        }
      }

      List.filled_by(columns.size, k => sum_up(start + k, columns[k]))
    })
    .flatten()
}

// A first guess at the trend, from the regions' changes, which don't depend on their levels.
fn summed_steps(rows: [Row], frame_count: Size) -> List<F64> {
  var levels = by_frame(
    rows,
    frame_count,
    (_, places, at) => step_to(places, at),
    (_, steps) => statistics.median(steps) else 0.0,
  )
  for at in 1..frame_count { levels[at] += levels[at - 1] }
  levels
}

inline fn step_to(places: [Place], at: Size) -> F64? {
  if at == 0 or not places[at].is_measured() or not places[at - 1].is_measured() { return none }
  places[at].level - places[at - 1].level
}

inline fn Row.map_measured(self, f: fn(Size, Place) -> F64) -> List<F64> {
  var found = List<F64>()
  found.reserve(@places.size)
  for at, place in @places {
    if place.is_measured() { found.push(f(at, place)) }
  }

  found
}

fn Row.align(edit self, levels: [F64]) {
  gap = statistics.median(@map_measured((at, place) => place.level - levels[at]))
    else panic("a trace has samples")
  for edit place in @places { place.level -= gap }
}

// The middle region of each frame is safe from a minority, but noisy, and a minority's slow change
// still tugs at it. So it only decides which of the steady regions are averaged.
fn consensus(rows: [Row], frame_count: Size) -> List<Place> {
  middles = by_frame(
    rows,
    frame_count,
    (_, places, at) => {
      if places[at].is_measured() { some(places[at]) } else { none }
    },
    (_, column) => middle_of(column),
  )
  distances = parallel.map(rows, row => row.distance_from(middles))
  limit = max(statistics.median(distances) else panic("there's a trace"), steady_sigmas)
  by_frame(
    rows,
    frame_count,
    (region, places, at) => {
      is_near = distances[region] <= limit
        and places[at].is_measured()
        and places[at].sigmas_above(middles[at]).abs() <= apart_sigmas
      if is_near { some(places[at]) } else { none }
    },
    (at, near) => average(near) else middles[at],
  )
}

// Of two in the middle this takes the lower, since activity raises a ratio.
fn middle_of(column: [Place]) -> Place {
  (level, _) = ranks.middle_two(column.map(place => place.level))
  (_, noise) = ranks.middle_two(column.map(place => place.noise))
  Place { level, noise: noise / F64(column.size.ceil_div(2)).sqrt() }
}

inline fn Place.sigmas_above(self, other: Place) -> F64 {
  (@level - other.level) / (@noise * @noise + other.noise * other.noise).sqrt()
}

// In standard deviations. No block counts for more than being apart, however high a rise in it is.
fn Row.distance_from(self, middles: [Place]) -> F64 {
  gaps = @map_measured((at, place) => place.sigmas_above(middles[at]))
  blocks = gaps.chunks(block_frames).filter_map(block => statistics.median(block))
  math.sum_of(blocks, gap => min(gap.abs(), apart_sigmas)) / F64(blocks.size)
}

// Weights the readings of one frame by their precision.
fn average(column: [Place]) -> Place? {
  if column.is_empty() { return none }
  weight = math.sum_of(column, place => 1.0 / (place.noise * place.noise))
  level = math.sum_of(column, place => place.level / (place.noise * place.noise)) / weight
  usual_noise = math.sum_of(column, place => 1.0 / place.noise) / weight
  Place { level, noise: max(1.0 / weight.sqrt(), min_averaged_noise * usual_noise) }
}
