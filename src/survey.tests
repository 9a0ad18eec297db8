import random

fn bins_of(stretch: Size) -> Bins { Bins.new(stretch, KeptFrames.new(stretch)) }

fn trace_of(frames: Size, ratio_at: fn(Size) -> F64) -> Series {
  Series.of(List.filled_by(frames, frame => Sample {
    frame,
    ratio: ratio_at(frame),
    uncertainty: 0.01,
  }))
}

test "every frame of a stretch is in exactly one bin" (stretch: u16) {
  bins = bins_of(stretch)
  var next = 0
  for bin in bins.all {
    expect next == bin.start and bin.start < bin.end
    next = bin.end
  }

  expect next == stretch
  expect bins.all.count(bin => bins.is_evenly_spaced(bin.middle())) == min(Int(stretch), 100)
}

test "a sloping trace condenses to samples that lie on it" {
  frames = each(7, 100, 150, 200, 2010)
  for sample in bins_of(frames).condense(trace_of(frames, frame => F64(frame))) {
    expect sample.ratio == F64(sample.frame)
  }
}

test "with frames skipped, a sloping trace still condenses to samples that lie on it" {
  (first, last) = each((0, 333), (15, 44), (1003, 1016), (1500, 2009))
  kept = KeptFrames.new(2010, [skipping.Skip { first, last }])
  bins = Bins.new(each(1600, 2010), kept)
  condensed = bins.condense(trace_of(bins.frames.size, place => F64(kept.all[place])))
  expect condensed.count(sample => bins.is_evenly_spaced(sample.frame)) == 100
  for sample in condensed {
    expect sample.ratio == F64(sample.frame) and sample.frame < bins.stretch
  }
}

test "responses in step with the bins don't show in them" {
  phase = each(0..20)
  trace = trace_of(2000, frame => if frame >= 400 and (frame + phase) % 20 < 9 { 1.4 } else { 1.0 })
  expect bins_of(2000).condense(trace).all(sample => sample.ratio == 1.0)
}

fn Bin.plain_median(self, trace: [Sample]) -> Sample? {
  var samples = trace.filter(sample => @start <= sample.frame < @end)
  if samples.is_empty() { return none }
  if samples.size % 2 == 0 { samples.remove(0) }
  sorted.select_nth(edit samples, samples.size / 2, (a, b) => a.ratio < b.ratio)
  Sample { ratio, uncertainty, .. } = samples[samples.size / 2]
  Sample { frame: @middle(), ratio, uncertainty: uncertainty / F64(samples.size).pow(0.25) }
}

test "a trace with gaps and ties condenses as it does in the plain version" (seed: u32) {
  var rng = random.new(seed)
  bins = bins_of(rng.below(2 << rng.below(13)))
  (levels, share) = (2 << rng.below(20), rng.float().sqrt())
  trace = List
    .filled_by(bins.stretch, frame => {
      Sample { frame, ratio: F64(rng.below(levels)), uncertainty: rng.float() }
    })
    .filter(_ => rng.chance(share))

  expect bins.condense(Series.of(trace)) == bins.all.filter_map(bin => bin.plain_median(trace))
}

expect bins_of(500).condense(Series {}).is_empty()
