import random

const calm = Rest { ratio: 10.0, scatter: 1.0 }

// Reads a digit as a frame that's so far above `calm`, and anything else as an unmeasured one.
fn trace_of(heights: Str) -> Series {
  var trace = List<Sample>()
  for frame, digit in heights.bytes {
    if digit.to_digit(10) is some(height) {
      trace.push(Sample { frame, ratio: 10.0 + F64(height), uncertainty: 0.5 })
    }
  }

  Series.of(trace)
}

// The first, peak and last frame of each rise.
fn rises_in(heights: Str) -> List<(Int, Int, Int)> {
  find(trace_of(heights), calm, Rule {})
    .map(rise => (Int(rise.first.frame), Int(rise.peak.frame), Int(rise.last.frame)))
}

test rises_in {
  ""            => []
  "0099099000"  => []
  "044444440"   => []
  "035975320"   => [(2, 3, 6)]
  "555"         => [(0, 0, 2)]
  "0999399930"  => [(1, 1, 8)]
  "0999299930"  => [(1, 1, 3), (5, 5, 8)]
  "0567...8650" => [(1, 7, 9)]
  "09.....00"   => []
}

test "an uncertain point has to rise further" {
  trace = Series { ..trace_of("0999990"), uncertainties: List.filled(7, 3.0) }
  expect find(trace, calm, Rule {}).is_empty()
}

test "a tiny change isn't a rise, however precisely it's measured" {
  trace = Series.of(List.filled_by(9, frame => Sample { frame, ratio: 10.4, uncertainty: 0.001 }))
  rest = Rest { ratio: 10.0, scatter: 0.001 }
  expect find(trace, rest, Rule {}).is_empty()
  expect find(trace, rest, Rule { fraction: 0.03 }).size == 1
}

test "a tiny change from a negative rest isn't a rise either" {
  trace = Series.of(List.filled_by(9, frame => Sample { frame, ratio: -9.6, uncertainty: 0.001 }))
  rest = Rest { ratio: -10.0, scatter: 0.001 }
  expect find(trace, rest, Rule {}).is_empty()
  expect find(trace, rest, Rule { fraction: 0.03 }).size == 1
}

test "rest comes from the whole trace, or from its quiet start" {
  expect rest_of(trace_of("0129901"), Rule {}) == Rest { ratio: 11.0, scatter: 1.4826 }
  expect rest_of(trace_of("0.2999999"), Rule { rest_frames: 3 })?.ratio == 11.0
  expect rest_of(trace_of("...999"), Rule { rest_frames: 3 }) is none
  expect rest_of(Series {}, Rule {}) is none
}

test "noise alone never rises" {
  var rng = random.new(each(0..5))
  trace = Series.of(List.filled_by(5000, frame => Sample {
    frame,
    ratio: 1.0 + 0.2 * rng.normal(),
    uncertainty: 0.1,
  }))

  rest = rest_of(trace, Rule {}) else panic("every frame is measured")
  expect find(trace, rest, Rule {}).is_empty()
}
