// The course that most regions' ratios share, which is what fading is fitted to.
import math
import parallel
import sorted
import ./series { Sample }
import ./statistics

// Two levels this many standard deviations apart aren't the same.
const apart_sigmas = 3.0

// Activity that's too weak to see in one region still shifts the average of many. So an average
// counts as no better than this fraction of one region's noise.
const min_averaged_noise = 0.3

// Even a trace with no noise is only as exact as whole counts are.
const min_noise = 1e-4

// A region's distance from the others is measured over this many frames at a time. Noise alone
// keeps it under `steady_sigmas` on average.
const block_frames = 10
const steady_sigmas = 0.55

// A ratio's logarithm, give or take a constant, and its standard deviation.
pub data Reading { frame: Size, level: F64, noise: F64 }

pub fn Reading.of(sample: Sample) -> Reading {
  Reading {
    frame: sample.frame,
    level: sample.ratio.ln(),
    noise: sample.uncertainty / sample.ratio,
  }
}

// One region, with a place for each frame in which any region was measured.
type Row { readings: List<Reading?> }

// Returns a reading for each frame that any trace has. A trace needs three samples or more, in
// order, with positive ratios.
pub fn shared_by(traces: [List<Sample>]) -> List<Reading> {
  var measured = Set<Size>()
  for trace in traces {
    for sample in trace { measured.add(sample.frame) }
  }

  frames = measured.keys().sorted()
  var rows = parallel.map(traces, trace => Row.new(trace, frames))

  // Each region rests at its own level, and may be missing from some frames. So their levels and
  // the trend are found from each other in turn.
  var levels = summed_steps(rows, frames.size), trend = List<Reading>()
  for _ in 0..2 {
    rows.parallel_each((_, edit row) => row.align(levels))
    trend = consensus(rows, frames.size)
    levels = trend.map(reading => reading.level)
  }

  // Some noise, such as a lamp's flicker, is the same in every region, and doesn't average out.
  scale = max(roughness(trend), 1.0)
  trend.map(reading => Reading { ..reading, noise: reading.noise * scale })
}

fn Row.new(trace: [Sample], frames: [Size]) -> Row {
  stated = trace.map(Reading.of)

  // A short trace can be smooth by chance, so its uncertainty stands unless it's far smoother. A
  // twentieth always stands, for the rounding of a dim region's counts.
  seen = roughness(stated)
  scale = max(seen, (4.0 * seen).clamp(0.05, 1.0))
  var readings = List<Reading?>()
  for reading in stated {
    while frames[readings.size] < reading.frame { readings.push(none) }
    readings.push(Reading { ..reading, noise: max(reading.noise * scale, min_noise) })
  }

  readings.grow_to(frames.size, none)
  Row { readings }
}

// How far readings usually are from the line between their neighbors, as a multiple of what their
// noise would explain. Neither fading nor brief activity adds much to that.
fn roughness(readings: [Reading]) -> F64 {
  kinks = List.filled_by(readings.size - 2, at => {
    (before, middle, after) = (readings[at], readings[at + 1], readings[at + 2])
    along = F64(middle.frame - before.frame) / F64(after.frame - before.frame)
    kink = middle.level - before.level - along * (after.level - before.level)
    kink / (middle.noise * (1.0 + along.powi(2) + (1.0 - along).powi(2)).sqrt())
  })

  statistics.scatter(kinks, 0.0) else panic("a trace has three samples")
}

// A first guess at the trend, from the regions' changes, which don't depend on their levels.
fn summed_steps(rows: [Row], frame_count: Size) -> List<F64> {
  var levels = List.filled(frame_count, 0.0)
  for at in 1..frame_count {
    steps = rows.filter_map(row => (try row.readings[at]).level - (try row.readings[at - 1]).level)
    levels[at] = levels[at - 1] + (statistics.median(steps) else 0.0)
  }

  levels
}

fn Row.align(edit self, levels: [F64]) {
  var gaps = List<F64>()
  for at, place in @readings {
    if place is some(reading) { gaps.push(reading.level - levels[at]) }
  }

  gap = statistics.median(gaps) else panic("a trace has samples")
  for edit place in @readings {
    if edit place is some(reading) { reading.level -= gap }
  }
}

// The middle region of each frame is safe from a minority, but noisy, and a minority's slow change
// still tugs at it. So it only decides which of the steady regions are averaged.
fn consensus(rows: [Row], frame_count: Size) -> List<Reading> {
  middles =
    parallel.filled_by(frame_count, at => middle_of(rows.filter_map(row => row.readings[at])))
  distances = parallel.map(rows, row => row.distance_from(middles))
  limit = max(statistics.median(distances) else panic("there's a trace"), steady_sigmas)
  parallel.filled_by(frame_count, at => {
    var near = List<Reading>()
    for region, row in rows {
      if distances[region] <= limit
          and row.readings[at] is some(reading)
          and reading.sigmas_above(middles[at]).abs() <= apart_sigmas {
        near.push(reading)
      }
    }

    average(near) else middles[at]
  })
}

// Of two in the middle this takes the lower, since activity raises a ratio.
fn middle_of(take readings: List<Reading>) -> Reading {
  at = (readings.size - 1) / 2
  sorted.select_nth(edit readings, at, (a, b) => a.noise > b.noise)
  noise = readings[at].noise / F64(at + 1).sqrt()
  sorted.select_nth(edit readings, at, (a, b) => a.level < b.level)
  Reading { ..readings[at], noise }
}

fn Reading.sigmas_above(self, other: Reading) -> F64 {
  (@level - other.level) / (@noise.powi(2) + other.noise.powi(2)).sqrt()
}

// In standard deviations. No block counts for more than being apart, however high a rise in it is.
fn Row.distance_from(self, middles: [Reading]) -> F64 {
  var gaps = List<F64>()
  for at, place in @readings {
    if place is some(reading) { gaps.push(reading.sigmas_above(middles[at])) }
  }

  blocks = gaps.chunks(block_frames).filter_map(block => statistics.median(block))
  math.sum_of(blocks, gap => min(gap.abs(), apart_sigmas)) / F64(blocks.size)
}

// Weights the readings of one frame by their precision.
fn average(readings: [Reading]) -> Reading? {
  frame = (try readings.first()).frame
  weight = math.sum_of(readings, reading => 1.0 / reading.noise.powi(2))
  level = math.sum_of(readings, reading => reading.level / reading.noise.powi(2)) / weight
  usual_noise = math.sum_of(readings, reading => 1.0 / reading.noise) / weight
  Reading { frame, level, noise: max(1.0 / weight.sqrt(), min_averaged_noise * usual_noise) }
}
