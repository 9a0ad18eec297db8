const least = """
  \{
    "frame_seconds": 0.5, "min_reference": 40,
    "signal": \{"saturation": 4095, "electrons_per_count": 2, "leakage": 0.5},
    "reference": \{"saturation": 65535, "electrons_per_count": 1}
  }
  """

fn refusal(before: Str, after: Str) -> Text {
  _ = parse(least.replace(before, after)) catch e { return e.reason }
  "accepted"
}

test "what's left out has its default" {
  settings = parse(least)
  expect settings.reference == ChannelSettings { saturation: 65_535, electrons_per_count: 1.0 }
  expect settings.rise == rises.Rule { sigmas: 4.0, fraction: 0.05, frames: 3 }
  expect settings.seconds_at(3) == 1.5
}

test "a missing, misspelled or impossible setting is named" {
  expect refusal(`"saturation": 4095,`, "").contains("saturation")
  expect refusal("leakage", "leekage").contains("leekage")
  expect refusal(": 40,", ": 0,").contains("min_reference")
  expect refusal("0.5,", "-1,").contains("frame_seconds")
  expect refusal(": 40,", `: 40, "rise": {"frames": 0},`).contains("frames")
  expect refusal(": 1}", `: 1, "leakage": 2}`).contains("told apart")
}
