const least = """
  \{
    "frame_seconds": 0.5, "min_reference": 40,
    "signal": \{"saturation": 4095, "electrons_per_count": 2, "leakage": 0.5},
    "reference": \{"saturation": 65535, "electrons_per_count": 1}
  }
  """

fn refusal(before: Str, after: Str) -> Text {
  _ = parse(least.replace(before, after)) catch e { return e.reason }
  "accepted"
}

test "what's left out has its default" {
  settings = parse(least)
  expect settings.reference == ChannelSettings { saturation: 65_535, electrons_per_count: 1.0 }
  expect settings.rise == rises.Rule { sigmas: 4.0, fraction: 0.05, frames: 3 }
  expect settings.seconds_at(3) == 1.5
}

test "a missing, misspelled or impossible setting is named" {
  expect refusal(`"saturation": 4095,`, "").contains("saturation")
  expect refusal("leakage", "leekage").contains("leekage")
  expect refusal(": 40,", ": 0,").contains("min_reference")
  expect refusal("0.5,", "-1,").contains("frame_seconds")
  expect refusal(": 40,", `: 40, "rise": {"frames": 0},`).contains("frames")
  expect refusal(": 1}", `: 1, "leakage": 2}`).contains("told apart")
}

const flash = `{"name": "flash", "seconds": [10, 0], "before_frames": 5, "after_frames": 10}`

fn refusal_of(stimuli: Str) -> Text { refusal(": 40,", ": 40, \"stimuli\": [{stimuli}],") }

test "a stimulus's name is short, plain and its own" {
  for name in ["a", "left_loom-2", "x".repeat(32)] {
    expect refusal_of("{flash}, {flash.replace("flash", name)}") == "accepted"
  }

  for name in ["", "Flash", "../flash", "a.b", "a,b", "a b", "é", "x".repeat(33)] {
    expect refusal_of(flash.replace("flash", name)).contains("1 to 32 lowercase")
  }

  expect refusal_of("{flash}, {flash}") == "two stimuli are named flash"
}

test "a stimulus needs times with onsets of their own, two counts and a positive limit" {
  (before, after, named) = each(
    ("[10, 0]", "[]", "seconds"),
    ("[10, 0]", "[10, -1e-9]", "seconds"),
    ("[10, 0]", "[1e999]", "seconds"),
    ("[10, 0]", "[10, 0, 9.75]", "flash: the times 9.75 and 10 have the same onset"),
    (": 5", ": 0", "before_frames"),
    (": 5", ": 1.5", "before_frames"),
    (": 10}", ": 0}", "after_frames"),
    (`, "after_frames": 10`, "", "after_frames"),
    ("}", `, "map_limit": 0}`, "map_limit"),
    ("}", `, "limit": 1}`, "limit"),
  )

  expect refusal_of(flash.replace(before, after)).contains(named)
}

// The recording has 60 frames.
fn kept_by(skips: Str) -> KeptFrames {
  parse(least.replace(": 40,", ": 40, \"skip_frames\": [{skips}],")).kept_frames(60)
}

test "anything from no frame to all but one can be skipped" {
  expect kept_by("") == parse(least).kept_frames(60) and kept_by("").skipped_count() == 0
  expect kept_by(`{"first": 31, "last": 59}, {"first": 0, "last": 29}`).all == [30]
}

test "skipped frames have to run forward, be in the recording and leave one" {
  (skips, named) = each(
    (`{"first": 5, "last": 4}`, "can't run backward"),
    (`{"first": -1, "last": 4}`, "can't be negative"),
    (`{"first": 0, "last": 0}, {"first": 60, "last": 60}`, "no frame 60, as the last is 59"),
    (`{"first": 1, "last": 9223372036854775807}`, "no frame 9223372036854775807"),
    (`{"first": 1, "last": 1e30}`, "last"),
    (`{"first": 1.5, "last": 4}`, "first"),
    (`{"first": 1}`, "last"),
    (`{"first": 0, "last": 59}`, "every frame is skipped"),
  )

  _ = kept_by(skips) catch e {
    expect e.reason.contains("skip_frames") and e.reason.contains(named)
    return
  }

  panic("it was accepted")
}
