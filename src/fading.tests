import random
import ./fixtures { Microscope }
import ./rises
import ./series { Sample }
import ./skipping { Skip }

fn settings(more: Str = "") -> Settings { experiment.parse(fixtures.settings_with(more)) }

fn fading_of(given: Settings, frames: Size, traces: [List<Sample>]) -> Fading {
  Fading.new(
    given,
    KeptFrames.new(frames),
    0,
    traces.map(_ => false),
    region => Series.of(traces[region]),
  )
}

fn trace_of(frames: Size, ratio_at: fn(F64) -> F64) -> List<Sample> {
  List.filled_by(frames, frame => Sample { frame, ratio: ratio_at(F64(frame)), uncertainty: 0.01 })
}

fn drifting(frames: Size, drift: F64) -> List<Sample> {
  trace_of(frames, frame => 0.4 * (drift * frame).exp())
}

// The drift of traces that start at frame 0, with a bin for each frame.
fn even_drift(frames: Size, traces: [List<Sample>]) -> F64 {
  fit_drift(frames, traces.size, at => traces[at].map(sample => {
    Condensed { elapsed: sample.frame, ratio: sample.ratio, uncertainty: sample.uncertainty }
  })) else panic("there's enough to fit")
}

test "given rates are used in place of a fit" {
  given = settings(`"fading": {"signal_per_second": 0.03, "reference_per_second": 0.01},`)
  fading = fading_of(given, 101, [drifting(101, 0.05)])
  expect fading.source is :given and fading.correction(0) == 1.0
  expect fading.correction(100).is_near(2.71828, 1e-5)  // That's after 50 seconds.
}

test "a fit finds the drift under noise and activity" {
  drift = each(-0.01, 0.0, 0.004)
  start = each(0.0, 40.0, 85.0)
  var rng = random.new(1)
  trace = trace_of(100, frame => {
    activity = if start <= frame < start + 15.0 { 3.0 } else { 1.0 }
    activity * (drift * frame).exp() * (1.0 + 0.01 * rng.normal())
  })

  fading = fading_of(settings(), 100, [trace])
  expect fading.source is :fitted and fading.curve.drift.is_near(drift, 3e-4)
}

test "one region's slow climb isn't taken for fading" {
  traces = [drifting(50, 0.02), drifting(50, -0.001), drifting(50, -0.001)]
  expect fading_of(settings(), 50, traces).curve.drift.is_near(-0.001, 1e-9)
}

test "noise alone leaves the fit an even drift" {
  var rng = random.new(each(0..4))
  frames = each(12, 100)
  traces = List.filled_by(each(1, 5), _ => {
    trace_of(frames, frame => (0.002 * frame).exp() + 0.01 * rng.normal())
  })

  drift = even_drift(frames, traces)
  expect fading_of(settings(), frames, traces).curve == Curve { drift }
}

test "activity in most regions that dies away from the first frame is taken as fading" {
  height = each(0.2, 2.0)
  dying = trace_of(100, frame => 1.0 + height * (-frame / 6.0).exp())
  fading = fading_of(settings(), 100, [dying, drifting(100, 0.0), dying])
  expect fading.correction(0) == 1.0
  expect F64(fading.correction(99)).is_near(1.0 + height, 0.01)
}

// A third is lost quickly.
fn quick_part(frame: F64, time_constant: F64) -> F64 {
  (2.0 + (-frame / time_constant).exp()) / 3.0
}

test "a quick part that's gone in a few frames isn't taken for the start of a rise" {
  trace =
    trace_of(50, frame => quick_part(frame, 1.0) * if 3.0 <= frame <= 7.0 { 1.5 } else { 1.0 })
  expect fading_of(settings(), 50, [trace]).correction(49).is_near(1.5, 0.005)
}

test "a quick part is found under a wobble that's far above the noise" {
  period = each(2.0, 3.0, 5.0)
  trace = trace_of(100, frame => quick_part(frame, 10.0) * (1.0 + 0.005 * (frame / period).sin()))
  expect fading_of(settings(), 100, [trace]).correction(99).is_near(1.5, 0.015)
}

test "a rise's decay isn't fading, if there's even one frame of rest before it" {
  onset = each(1.0, 3.0, 8.0)
  trace = trace_of(100, frame => {
    if frame < onset { 1.0 } else { 1.0 + 0.4 * ((onset - frame) / 4.0).exp() }
  })

  expect fading_of(settings(), 100, [trace]).correction(99).is_near(1.0, 0.01)
}

test "a reference that loses more than a third quickly is followed too" {
  trace = trace_of(100, frame => 2.0 / (1.0 + (-frame / 6.0).exp()))
  expect fading_of(settings(), 100, [trace]).correction(99).is_near(0.5, 0.005)
}

test "a lasting step isn't a quick part" {
  var rng = random.new(each(0..3))
  onset = each(20.0, 35.0, 70.0)
  trace = trace_of(100, frame => 0.01 * rng.normal() + if frame < onset { 1.0 } else { 1.3 })
  drift = even_drift(100, [trace])
  expect fading_of(settings(), 100, [trace]).curve == Curve { drift }
}

// Every period ends with a response of this many frames.
fn pulses(frame: F64, period: F64, length: F64, height: F64) -> F64 {
  if frame - period * (frame / period).floor() < period - length { 1.0 } else { 1.0 + height }
}

fn expect_fit_within_one_percent(traces: List<List<Sample>>, frames: Size, truth: fn(F64) -> F64) {
  fading = fading_of(settings(), frames, traces)
  for frame in 0..frames {
    expect (F64(fading.correction(frame)) * truth(F64(frame))).is_near(1.0, 0.01)
  }
}

test "responses that tire aren't a quick part, even with barely enough rest" {
  height = each(0.4, -0.3)
  trace = trace_of(1020, frame => pulses(frame, 51.0, 25.0, height * quick_part(frame, 100.0)))
  expect_fit_within_one_percent([trace], 1020, _ => 1.0)
}

test "regions that respond in turn outweigh one that never rests" {
  var traces = [0.0, 4.0].map(lead => {
    trace_of(400, frame => quick_part(frame, 10.0) * pulses(frame + lead, 10.0, 4.0, 0.5))
  })

  traces.push(trace_of(400, frame => quick_part(frame, 10.0) * (1.0 + frame / 1000.0)))
  expect_fit_within_one_percent(traces, 400, frame => quick_part(frame, 10.0))
}

test "a region that starts as high as the first response doesn't make that rest" {
  var rng = random.new(each(0..4))
  var traces = List.filled_by(2, _ => {
    trace_of(500, frame => pulses(frame + 17.0, 25.0, 8.0, 0.2) + 0.01 * rng.normal())
  })

  traces.push(trace_of(500, frame => 1.0 + 0.23 * (-frame / 25.0).exp() + 0.01 * rng.normal()))
  expect_fit_within_one_percent(traces, 500, _ => 1.0)
}

test "it's enough rest if most regions are resting in most frames" {
  var traces = [0.0, 10.0].map(lead => {
    trace_of(400, frame => if frame < 140.0 { 1.0 } else { pulses(frame + lead, 20.0, 12.0, 0.3) })
  })

  traces.push(drifting(400, 0.0))
  expect_fit_within_one_percent(traces, 400, _ => 1.0)
}

fn both_quick(frame: F64) -> F64 { quick_part(frame, 40.0) / quick_part(frame, 350.0) }

test "repeated responses that saturate don't bend the fit" {
  trace = trace_of(2010, both_quick).filter(sample => sample.frame % 10 < 6)
  expect_fit_within_one_percent([trace], 2010, both_quick)
}

test "repeated dips are told from a quick part, even if they soon stop" {
  trace = trace_of(2010, frame => {
    both_quick(frame) * if frame < 200.0 { pulses(frame, 20.0, 7.0, -0.3) } else { 1.0 }
  })

  expect_fit_within_one_percent([trace], 2010, both_quick)
}

test "an early rise's decay isn't fading, even if repeated responses follow it" {
  onset = each(5.0, 20.0, 40.0)
  trace = trace_of(500, frame => {
    early = if frame < onset { 0.0 } else { 0.2 * ((onset - frame) / 30.0).exp() }
    early + if frame < 250.0 { 1.0 } else { pulses(frame, 25.0, 4.0, 0.4) }
  })

  expect_fit_within_one_percent([trace], 500, _ => 1.0)
}

test "one noisy frame of rest is enough before a first response's decay" {
  var rng = random.new(each(0..6))
  traces = List.filled_by(
    3,
    _ => trace_of(1500, frame => {
      early = if frame < 1.0 { 0.0 } else { 0.4 * ((1.0 - frame) / 10.0).exp() }
      early + 0.02 * rng.normal() + if frame < 750.0 { 1.0 } else { pulses(frame, 25.0, 3.0, 0.4) }
    }).map(sample => Sample { ..sample, uncertainty: 0.02 }),
  )

  fading = fading_of(settings(), 1500, traces)
  for trace in traces {
    corrected = trace.map(sample => Sample {
      ..sample,
      ratio: sample.ratio * F64(fading.correction(sample.frame)),
    })

    rest = rises.rest_of(Series.of(corrected), rises.Rule {}) else panic("it was measured")
    expect rises.find(Series.of(corrected), rest, rises.Rule {})[0].first.frame == 1
  }
}

test "wild traces with gaps get a correction that's 1 at first and finite, or a refusal" (
  seed: u16,
) {
  var rng = random.new(seed)
  frames = rng.between(10, 40)
  spread = 3.0 * rng.float().powi(3)
  traces = List.filled_by(rng.between(1, 4), _ => {
    trace_of(frames, _ => (spread * rng.normal()).exp() - 0.1).filter(_ => rng.chance(0.8))
  })

  fading = fading_of(settings(), frames, traces) catch Problem(_) { return }
  expect fading.correction(0) == 1.0
  for frame in 0..frames { expect 1e-8 < fading.correction(frame) < 1e8 }
}

// Fits one region, without the frames in these spans.
fn fading_skipping(spans: [(Int, Int)], trace: [Sample], more_settings: Str = "") -> Fading {
  kept = KeptFrames.new(trace.size, spans.map(((first, last)) => Skip { first, last }))
  series = Series.of(trace.filter(sample => kept.has(sample.frame)))
  Fading.new(settings(more_settings), kept, kept.all[0], [false], _ => copy series)
}

test "the gaps that twitches leave aren't repeated responses" {
  var rng = random.new(each(0..3))
  spans = [(20, 22), (50, 50), (71, 74)]
  trace = trace_of(100, frame => (0.002 * frame).exp() + 0.005 * rng.normal())
  kept = trace.filter(sample => not spans.any(((first, last)) => first <= sample.frame <= last))
  drift = even_drift(100, [kept])
  expect fading_skipping(spans, trace).curve == Curve { drift }
}

test "a quick part is followed across skipped frames, from the first that's kept" {
  span = each((0, 9), (3, 40), (19, 30), (120, 199))
  fading = fading_skipping([span], trace_of(200, frame => quick_part(frame, 20.0)))
  start = if span.0 == 0 { span.1 + 1 } else { 0 }
  for frame in 0..=start { expect fading.correction(frame) == 1.0 }
  for frame in start..200 {
    left = quick_part(F64(frame), 20.0) / quick_part(F64(start), 20.0)
    expect (F64(fading.correction(frame)) * left).is_near(1.0, 0.01)
  }
}

test "nothing is fitted if too little is kept to predict the skipped frames" {
  expect fading_skipping([each((45, 99), (0, 59), (0, 89))], drifting(100, 0.01)).source is :fitted
  expect fading_skipping([each((0, 90), (40, 99), (4, 94))], drifting(100, 0.01)).source is :unknown
  at_rest = `"rise": {"rest_frames": 50},`
  expect fading_skipping([(0, 49)], drifting(100, 0.01), at_rest).source is :unknown
}

test "faint regions are left out of a fit, unless it needs them" {
  traces = [drifting(50, 0.02), drifting(50, 0.02), drifting(50, -0.001), drifting(12, -0.001)]
  (are_faint, drift, doubt) = each<(List<Bool>, F64, Doubt?)>(
    ([true, true, false, false], -0.001, none),
    ([true, true, false, true], -0.001, some(Doubt.few_regions(1))),
    ([true, true, true, false], 0.02, some(Doubt.faint_regions)),
  )

  fading =
    Fading.new(settings(), KeptFrames.new(50), 0, are_faint, region => Series.of(traces[region]))
  expect fading.curve.drift.is_near(drift, 1e-9) and fading.doubt == doubt
}

// Its stated uncertainty is this fraction of its ratio.
fn as_noisy_as(noise: F64, trace: [Sample]) -> List<Sample> {
  trace.map(sample => Sample { ..sample, uncertainty: noise * sample.ratio })
}

test "a bright region's slow climb is only taken for fading if the others are too noisy to tell" {
  (count, noise, can_tell) = each(
    (2, 0.034, true),
    (2, 0.035, false),
    (24, 0.099, true),
    (20, 0.099, false),
    (200, 0.101, false),
  )

  others = List.filled(count, as_noisy_as(noise, drifting(100, -0.001)))
  fading = fading_of(settings(), 100, others + [as_noisy_as(0.002, drifting(100, 0.004))])
  expect fading.curve.drift.is_near(if can_tell { -0.001 } else { 0.004 }, 1e-9)
  expect fading.doubt == if can_tell { none } else { some(Doubt.few_regions(1)) }
}

// The uncertainty stays the same, so the one that climbs ends up far less noisy than the others.
test "a slow climb in one of three equally noisy regions isn't taken for fading" {
  traces = [0.03, -0.001, -0.001].map(drift => {
    drifting(100, drift).map(sample => Sample { ..sample, uncertainty: 0.1 })
  })

  fading = fading_of(settings(), 100, traces)
  expect fading.curve.drift.is_near(-0.001, 1e-9) and fading.doubt is none
}

test "noisy regions stay in a fit, if the bright one misses the opening or can't be fitted to" {
  (start, end, is_enough) = each((4, 100, true), (5, 100, false), (0, 45, true), (0, 40, false))
  noisy = as_noisy_as(0.2, drifting(100, -0.001))
  bright = as_noisy_as(0.002, drifting(100, 0.0)[start..end])
  fading = fading_of(settings(), 100, [noisy, noisy, bright])
  expect fading.source is :fitted
  expect fading.curve.drift.is_near(if is_enough { 0.0 } else { -0.001 }, 1e-9)
}

test "nothing is fitted to too little" {
  unknown = Fading { source: :unknown, curve: Curve {} }
  expect fading_of(settings(), 9, [drifting(9, 0.01)]) == unknown
  expect fading_of(settings(), 1000, [drifting(50, 0.001)]) == unknown
  expect fading_of(settings(), 50, [trace_of(50, _ => -0.1), []]) == unknown
}

fn fading_at_rates(signal: F64, reference: F64, frame_seconds: F64, frames: Size) -> Fading {
  microscope = Microscope { ..fixtures.twelve_bit, frame_seconds }
  text = fixtures.settings_with(fixtures.given_fading(signal, reference), microscope)
  fading_of(experiment.parse(text), frames, [])
}

test "any given rates are refused, or get a correction that's 1 at first and finite" {
  rates = [0.0, 1e-300, 1.0, 1e6, 1e308]
  frames = each(1, 2, 1000)
  fading = fading_at_rates(
    each(rates),
    each(rates),
    each(1e-6, 1.0, 1e6),
    frames,
  ) catch Problem(_) {
    return
  }

  expect fading.correction(0) == 1.0
  expect 1e-7 < fading.correction(frames - 1) < 1e7
}

test "a steep fading is only judged from where it starts" {
  expect fading_skipping([(0, 79)], drifting(100, 0.2)).correction(99).is_near(0.02237, 1e-5)
}

test "an impossible fading is refused" {
  given = settings(`"fading": {"signal_per_second": 5, "reference_per_second": 0},`)
  expect fading_of(given, 100, []) fails Problem { .. }
  expect fading_of(settings(), 100, [drifting(100, 0.2)]) fails Problem { .. }
}
