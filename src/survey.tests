fn trace_of(frames: Size, ratio_at: fn(Size) -> F64) -> List<Sample> {
  List.filled_by(frames, frame => Sample { frame, ratio: ratio_at(frame), uncertainty: 0.01 })
}

test "every frame of a stretch is in exactly one bin" (stretch: u16) {
  bins = Bins.new(stretch)
  var next = 0
  for bin in bins.all {
    expect next == bin.start and bin.start < bin.end
    next = bin.end
  }

  expect next == stretch
  expect bins.all.count(bin => bins.is_evenly_spaced(bin.middle())) == min(Int(stretch), 100)
}

test "a sloping trace condenses to samples that lie on it" {
  frames = each(7, 100, 150, 200, 2010)
  for sample in Bins.new(frames).condense(trace_of(frames, frame => F64(frame))) {
    expect sample.ratio == F64(sample.frame)
  }
}

test "responses in step with the bins don't show in them" {
  phase = each(0..20)
  trace = trace_of(2000, frame => if frame >= 400 and (frame + phase) % 20 < 9 { 1.4 } else { 1.0 })
  expect Bins.new(2000).condense(trace).all(sample => sample.ratio == 1.0)
}

expect Bins.new(500).condense([]).is_empty()
