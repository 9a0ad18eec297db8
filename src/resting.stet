// Tells the frames in which each region rests, supposing that some curve is the true fading.
//
// A trace here is a region's uncorrected samples from the fitted stretch, in order. It isn't empty,
// and its ratios are positive.
import parallel
import ./fading_curve { Curve }
import ./series { Sample, Series }
import ./statistics
import ./survey { Bins }

// Most regions have to rest for over half of each of this many equal parts of the fitted stretch.
const part_count = 20

// Noise alone can put a sample this many standard deviations from rest, and a response goes
// further.
const resting_sigmas = 3.0
const response_sigmas = 4.0

// Even a trace with no noise is only as exact as whole counts are.
const min_noise = 1e-4

// A fit may leave a silent region this far from rest.
const tolerance = 0.01

// Where the curve is off, a resting sample can be this many times as far out as is usual there.
const leeway = 1.5

// Responses are repeated if this share of the regions have this many. Even a minority's can reach
// the trend, when another minority is changing slowly.
const min_responding_share = 0.25
const min_responses = 3

// One region's samples, corrected by the curve and divided by its rest. `edges` has the positions
// at which they're divided into the parts of the stretch.
data Corrected { samples: List<Sample>, edges: List<Size>, scatter: F64 }

fn height_of(sample: Sample) -> F64 { sample.ratio - 1.0 }

fn correct(traces: [List<Sample>], stretch: Size, curve: Curve) -> List<Corrected> {
  corrections = List.filled_by(stretch, frame => (-curve.change_by(frame)).exp())
  parallel.map(traces, trace => Corrected.new(trace, corrections))
}

fn Corrected.new(trace: [Sample], corrections: [F64]) -> Corrected {
  ratios = trace.map(sample => sample.ratio * corrections[sample.frame])
  middle = statistics.median(ratios) else panic("a trace has samples")
  scatter = statistics.scatter(ratios, middle) else panic("a trace has samples")

  // If a region is active for nearly half the time, its median is at the edge of its noise.
  rest = statistics.median(ratios.filter(ratio => (ratio - middle).abs() <= 2.0 * scatter))
    else panic("half of them are that near")

  samples = trace.map(sample => {
    factor = corrections[sample.frame] / rest
    Sample { ..sample, ratio: sample.ratio * factor, uncertainty: sample.uncertainty * factor }
  })

  edges: List<Size> = List.filled_by(part_count + 1, part => {
    samples.partition_point(sample => sample.frame * part_count < part * corrections.size)
  })

  Corrected { samples, edges, scatter: max(scatter / rest, min_noise) }
}

fn Corrected.samples_in(self, part: Size) -> [Sample] { @samples[@edges[part]..@edges[part + 1]] }

// Activity inflates the scatter, and a trace can be far smoother than its uncertainty says.
fn Corrected.noise_of(self, sample: Sample) -> F64 { min(sample.uncertainty, @scatter) }

// Condenses each trace without its activity, corrected by `guess` and on a scale of its own. The
// worse the guess is in some part of the stretch, the more is kept there, so that a fit can improve
// on it.
pub fn without_activity(traces: [List<Sample>], bins: Bins, guess: Curve) -> List<List<Sample>> {
  regions = correct(traces, bins.stretch, guess)
  is_quiet = quiet_parts(regions, bins.stretch)
  bands = parallel.filled_by(part_count, part => {
    if is_quiet[part] { some(Band { middle: 0.0, reach: 0.0 }) } else { band_in(regions, part) }
  })

  parallel.map(regions, region => bins.condense(Series.of(region.within(bands))))
}

// Whether most regions are at rest in most frames of each part. If they take turns, that can be so
// though each of them is active for most of it.
fn quiet_parts(regions: [Corrected], stretch: Size) -> List<Bool> {
  var by_frame = List.filled(stretch, 0), by_part = List.filled(part_count, 0)
  for region in regions {
    for sample in region.samples {
      is_resting = height_of(sample).abs() <= resting_sigmas * region.noise_of(sample)
      by_frame[sample.frame] += if is_resting { 1 } else { -1 }
    }
  }

  for frame, votes in by_frame {
    by_part[frame * part_count / stretch] += if votes > 0 { 1 } else { -1 }
  }

  by_part.map(votes => votes > 0)
}

// The heights at which most regions spend most of one part of the stretch.
data Band { middle: F64, reach: F64 }

// Returns none if no region was measured in that part.
fn band_in(regions: [Corrected], part: Size) -> Band? {
  middle = try usual(regions, part, height_of)
  distance = try usual(regions, part, sample => (height_of(sample) - middle).abs())
  Band { middle, reach: leeway * distance }
}

// Each region's own median comes first, so the regions needn't rest at the same times.
fn usual(regions: [Corrected], part: Size, measure: fn(Sample) -> F64) -> F64? {
  statistics.median(
    regions.filter_map(region => statistics.median(region.samples_in(part).map(measure)))
  )
}

fn Corrected.within(self, bands: [Band?]) -> List<Sample> {
  var kept = List<Sample>()
  kept.reserve(@samples.size)
  for part in 0..part_count {
    band = bands[part] else continue
    samples = @samples_in(part)
    inside = samples.filter(sample => {
      (height_of(sample) - band.middle).abs() <= max(band.reach, resting_sigmas * @noise_of(sample))
    })

    // A region that only passes through the band isn't resting.
    if inside.is_empty() or 2 * inside.size < samples.size { continue }

    // What comes before the first rest may be a quick part that the guess has missed.
    if part == 0 {
      kept.append(samples.filter(sample => sample.frame < inside[0].frame))
    }

    kept.append(inside)
  }

  kept
}

// Whether correcting by `curve` shows repeated responses, with enough rest between them.
pub fn shows_repeated_responses(traces: [List<Sample>], stretch: Size, curve: Curve) -> Bool {
  regions = correct(traces, stretch, curve)
  share_of(regions, region => region.response_count() >= min_responses) >= min_responding_share
    and not parallel.filled_by(part_count, part => has_enough_rest(regions, part)).has(false)
    and share_of(regions, region => region.has_lone_early_dip()) <= 0.5
}

// If half of the regions rest for half of a part, that's a quarter of its samples.
fn has_enough_rest(regions: [Corrected], part: Size) -> Bool {
  resting = regions.sum(region => {
    limit = max(tolerance, resting_sigmas * region.scatter)
    region.samples_in(part).count(sample => height_of(sample).abs() <= limit)
  })

  4 * resting >= regions.sum(region => region.samples_in(part).size)
}

fn share_of(regions: [Corrected], test: pure fn(Corrected) -> Bool) -> F64 {
  F64(parallel.map(regions, test).count(passes => passes)) / F64(regions.size)
}

// A response that saturates may leave only a gap.
fn Corrected.response_count(self) -> Int {
  var gaps = 0
  for at in 1..@samples.size {
    if @samples[at].frame > @samples[at - 1].frame + 1 { gaps += 1 }
  }

  gaps + @spell_count(height => height.abs())
}

// A spell lasts until its `depth` is well within the noise, so that noise can't split a slow one.
fn Corrected.spell_count(self, depth: fn(F64) -> F64) -> Int {
  var count = 0, is_in_spell = false
  for sample in @samples {
    sigmas = depth(height_of(sample)) / @noise_of(sample)
    if sigmas > response_sigmas and not is_in_spell { count += 1 }
    is_in_spell = sigmas > if is_in_spell { 1.0 } else { response_sigmas }
  }

  count
}

// A quick part can mimic an early rise's decay, by making a dip of the rest before it. A stimulus
// that really lowers the ratio does so repeatedly.
fn Corrected.has_lone_early_dip(self) -> Bool {
  dips_early = @samples[..@edges[part_count / 10]].any(sample => {
    // That rest may be just the first frame, so it needs less to count.
    sigmas = if sample.frame == 0 { resting_sigmas } else { response_sigmas }
    height_of(sample) < -max(tolerance, sigmas * @noise_of(sample))
  })

  dips_early and @spell_count(height => -height) < min_responses
}
