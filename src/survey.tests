import random
import ./series { Sample, Series }
import ./skipping { KeptFrames, Skip }

// With no frames skipped, a frame's number is also its place and the frames elapsed.
fn bins_of(frames: Size) -> Bins { Bins.new(Stretch.new(0, frames, KeptFrames.new(frames))) }

fn trace_of(place_count: Size, ratio_at: fn(Size) -> F64) -> PlacedTrace {
  places = List.filled_by(place_count, place => Size(place))
  PlacedTrace { places, ratios: places.map(ratio_at), uncertainties: places.map(_ => 0.01) }
}

test "every frame of a stretch is in exactly one bin" (stretch: u16) {
  bins = bins_of(stretch)
  var next = 0
  for bin in bins.all {
    expect next == bin.start and bin.start < bin.end
    next = bin.end
  }

  expect next == stretch
  expect bins.all.count(bin => bins.is_evenly_spaced(bin.middle())) == min(Int(stretch), 100)
}

test "a sloping trace condenses to samples that lie on it" {
  frames = each(7, 100, 150, 200, 2010)
  for sample in bins_of(frames).condense(trace_of(frames, frame => F64(frame))) {
    expect sample.ratio == F64(sample.elapsed)
  }
}

test "with frames skipped, a sloping trace still condenses to samples that lie on it" {
  (first, last) = each((0, 333), (15, 44), (1003, 1016), (1500, 2009))
  kept = KeptFrames.new(2010, [Skip { first, last }])
  bins = Bins.new(Stretch.new(0, each(1600, 2010), kept))
  condensed = bins.condense(trace_of(bins.stretch.place_count(), place => F64(kept.all[place])))
  expect condensed.count(sample => bins.is_evenly_spaced(sample.elapsed)) == 100
  for sample in condensed {
    expect sample.ratio == F64(sample.elapsed) and sample.elapsed < bins.stretch.length
  }
}

test "responses in step with the bins don't show in them" {
  phase = each(0..20)
  trace = trace_of(2000, frame => if frame >= 400 and (frame + phase) % 20 < 9 { 1.4 } else { 1.0 })
  expect bins_of(2000).condense(trace).all(sample => sample.ratio == 1.0)
}

fn Bin.plain_median(self, trace: [Sample]) -> Condensed? {
  var samples = trace.filter(sample => @start <= sample.frame < @end)
  if samples.is_empty() { return none }
  if samples.size % 2 == 0 { samples.remove(0) }
  sorted.select_nth(edit samples, samples.size / 2, (a, b) => a.ratio < b.ratio)
  Sample { ratio, uncertainty, .. } = samples[samples.size / 2]
  Condensed { elapsed: @middle(), ratio, uncertainty: uncertainty / F64(samples.size).pow(0.25) }
}

test "a trace with gaps and ties condenses as it does in the plain version" (seed: u32) {
  var rng = random.new(seed)
  bins = bins_of(rng.below(2 << rng.below(13)))
  (levels, share) = (2 << rng.below(20), rng.float().sqrt())
  trace = List
    .filled_by(bins.stretch.length, frame => {
      Sample { frame, ratio: F64(rng.below(levels)), uncertainty: rng.float() }
    })
    .filter(_ => rng.chance(share))

  expect bins.condense(bins.stretch.place(Series.of(trace)))
    == bins.all.filter_map(bin => bin.plain_median(trace))
}

expect bins_of(500).condense(trace_of(0, _ => 1.0)).is_empty()
