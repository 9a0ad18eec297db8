// What skipping frames does to each of the results.
import server/scenarios { CommandResult, read_file, run_command }
import /src/fixtures { Scene, film_row, no_fading, skip_frames }
import /src/main { with_recording }
import ./results { colors_in, entries_in, frame_name, rounded_lines, saved_rises, summary, warning }
import ./scenes { five_flashes, flashes, follows }

// Each span is a first and a last frame.
fn within(spans: [(Int, Int)], frame: Int) -> Bool {
  spans.any(((first, last)) => first <= frame <= last)
}

test "skipping a frame that isn't there, or every frame, is a bad setting" with scenarios {
  (skips, reason) = each(
    (skip_frames([(58, 60)]), "there's no frame 60, as the last is 59"),
    (skip_frames([(30, 59), (0, 29)]), "every frame is skipped"),
  )

  with_recording(film_row([1, 1], 60, no_fading + skips, (_, _) => (10_000.0, 20_000.0)), () => {
    expect run_command("analyze fish out")
      == CommandResult { exit_code: 1, stderr: "twocolor: settings.json: skip_frames: {reason}\n" }

    expect read_file("out/traces.csv") is none
  })
}

// Region 2 is raised in the twitch too, and for three frames after it.
test "a skipped twitch is no rise and has no rows, but keeps its pictures" with scenarios {
  settings = no_fading + skip_frames([(40, 43)]) + `"colors": {"low": 0.5, "high": 0.75},`
  scene = film_row([1, 2, 3], 100, settings, (at, frame) => {
    match (at, frame) {
      (_, 40..=43) => ([15_000.0, 15_000.0, 18_000.0][at], 20_000.0)
      (1, 44..=46) => (13_000.0, 20_000.0)
      else => (10_000.0, 20_000.0)
    }
  })

  with_recording(scene, () => {
    expect run_command("analyze fish out") == CommandResult {
      stdout: summary("100 frames (4 skipped), 3 regions, 1 rise", "given", "1.000"),
    }

    expect rounded_lines("rises.csv")[1..] == ["2,44,46,44,44,46,0.5,0.65,0.3,0"]
    rows = rounded_lines("traces.csv")[1..]
    expect rows.size == 3 * 96
      and rows[39].starts_with("1,39,39,")
      and rows[40].starts_with("1,44,44,")
    expect colors_in(frame_name(40)) == List.filled(3, [253, 231, 37])
  })
}

// Region 1 dips in the skipped frames. Region 2 is high for three frames, but one is skipped.
test "a skipped frame neither starts nor ends a rise" with scenarios {
  settings = no_fading + skip_frames([(71, 71), (25, 27), (24, 26)])
  scene = film_row([1, 2], 100, settings, (at, frame) => {
    match (at, frame) {
      (0, 24..=27) => (8000.0, 20_000.0)
      (0, 20..=31) | (1, 70..=72) => (13_000.0, 20_000.0)
      else => (10_000.0, 20_000.0)
    }
  })

  with_recording(scene, () => {
    expect run_command("analyze fish out") == CommandResult {
      stdout: summary("100 frames (5 skipped), 2 regions, 1 rise", "given", "1.000"),
    }

    expect rounded_lines("rises.csv")[1..] == ["1,20,31,20,20,31,0.5,0.65,0.3,4"]
  })
}

fn rest_skipped_until(last: Int) -> Scene {
  settings = no_fading + skip_frames([(0, last)]) + `"rise": {"rest_frames": 10},`
  film_row([1, 1], 60, settings, (_, frame) => {
    (if frame < 6 { 20_000.0 } else if frame < 10 { 10_000.0 } else { 13_000.0 }, 20_000.0)
  })
}

test "rest_frames counts skipped frames, which have no part in rest" with scenarios {
  with_recording(rest_skipped_until(5), () => {
    expect run_command("analyze fish out") == CommandResult {
      stdout: summary("60 frames (6 skipped), 1 region, 1 rise", "given", "1.000"),
    }

    expect rounded_lines("rises.csv")[1..] == ["1,10,59,10,10,59,0.5,0.65,0.3,0"]
  })
}

test "skipping all of the rest_frames leaves no rest, with a warning" with scenarios {
  with_recording(rest_skipped_until(9), () => {
    expect run_command("analyze fish out") == CommandResult {
      stdout: summary("60 frames (10 skipped), 1 region, 0 rises", "given", "1.000"),
      stderr: warning("region 1 has no usable pixels at rest, so it wasn't searched for rises"),
    }
  })
}

// Region 1 is only dim in skipped frames, and region 2 in two more.
test "a warning of frames with no usable pixels counts just those that are kept" with scenarios {
  scene = film_row([1, 2], 60, no_fading + skip_frames([(20, 24)]), (at, frame) => {
    (10_000.0, if within([(21, 24 + 2 * at)], frame) { 1000.0 } else { 20_000.0 })
  })

  with_recording(scene, () => {
    expect run_command("analyze fish out").stderr
      == warning("region 2 has no usable pixels in 2 of 55 frames")
    expect rounded_lines("traces.csv").filter(row => row.contains(",,"))
      == ["2,25,25,,,,0,0,1,0,0", "2,26,26,,,,0,0,1,0,0"]
  })
}

// Just the last two pixels respond, and they're too dim in the last eight frames.
test "a pixel that's only dim in skipped frames hasn't faded" with scenarios {
  scene = film_row([1, 1, 1, 1], 100, no_fading + skip_frames([(92, 99)]), (at, frame) => {
    match (at, frame) {
      (2 | 3, 30..=33) => (16_000.0, 20_000.0)
      (2 | 3, 92..=99) => (10_000.0, 1000.0)
      else => (10_000.0, 20_000.0)
    }
  })

  with_recording(scene, () => {
    expect run_command("analyze fish out") == CommandResult {
      stdout: summary("100 frames (8 skipped), 1 region, 1 rise", "given", "1.000"),
    }

    expect saved_rises() == [(1, 30, 33)]
  })
}

// The few frames that are kept are none of those that an even spread over the recording would pick.
test "the automatic color scale is set by the frames that are kept" with scenarios {
  rates = each(no_fading, "", `"rise": {"rest_frames": 150},`)
  spans = [(0, 0), (3, 297)]
  scene = film_row([1], 300, rates + skip_frames(spans), (_, frame) => {
    (if within(spans, frame) { 30_000.0 } else { 5000.0 }, 20_000.0)
  })

  with_recording(scene, () => {
    expect run_command("analyze fish out").exit_code == 0

    // The scale ends at twice their ratio, so they're in the middle of it.
    expect entries_in(frame_name(1)) == [[u8(3 + 126)]]
  })
}

// Region 1 answers each flash. In the skipped frames, both are raised and a third pixel saturates.
fn twitching_scene(twitch: (Int, Int)) -> Scene {
  film_row([1, 2, 0], 100, five_flashes + skip_frames([twitch]), (at, frame) => {
    if within([twitch], frame) { return ([15_000.0, 15_000.0, 32_600.0][at], 20_000.0) }
    (if at == 0 and follows(flashes, frame) { 12_000.0 } else { 10_000.0 }, 20_000.0)
  })
}

test "frames that are skipped between trials cost none of them" with scenarios {
  with_recording(twitching_scene((16, 23)), () => {
    expect run_command("analyze fish out") == CommandResult {
      stdout: summary("100 frames (8 skipped), 2 regions, 5 rises", "given", "1.000")
        + "flash: 5 trials, 1 up, 0 down, 1 unchanged, 0 unjudged\n",
    }
  })
}

test "a trial with a skipped frame is in no average or map, with a warning" with scenarios {
  with_recording(twitching_scene(each((26, 26), (33, 33))), () => {
    expect run_command("analyze fish out") == CommandResult {
      stdout: summary("100 frames (1 skipped), 2 regions, 5 rises", "given", "1.000")
        + "flash: 4 trials, 1 up, 0 down, 1 unchanged, 0 unjudged\n",
      stderr: warning("flash: skipped 1 of 5 trials, which have skipped frames"),
    }

    expect rounded_lines("responses.csv")[1..]
      == ["flash,1,4,0.2,0,0,up,1,1", "flash,2,4,0,0,1,unchanged,1,1"]
    expect entries_in("maps/flash.png") == [[u8(3 + 177), 3 + 126, 3 + 126]]
  })
}

// The fish drifts out of focus from frame 60.
test "skipped frames have no part in fitted fading, which carries on through them" with scenarios {
  scene = film_row([1, 2, 3], 100, skip_frames([(60, 99)]), (at, frame) => {
    signal = 10_000.0 * (-0.01 * F64(max(frame - 59, 0))).exp()
    response = if at == 1 and follows([30], frame) { 3000.0 } else { 0.0 }
    (signal + response, 30_000.0 * (-0.004 * F64(frame)).exp())
  })

  with_recording(scene, () => {
    expect run_command("analyze fish out") == CommandResult {
      stdout: summary("100 frames (40 skipped), 3 regions, 1 rise", "fitted", "0.673"),
    }

    expect saved_rises() == [(2, 30, 33)]
  })
}

// The time constant is a fifth of the stretch, but three times the number of frames that are kept.
test "a quick part is measured against the whole stretch, however few frames are kept"
    with scenarios {
  skips = skip_frames(List.filled_by(25, at => (16 * at + 1, 16 * at + 15)))
  scene = film_row([1, 1, 2, 2, 3, 3], 401, skips, (_, frame) => {
    (15_000.0 + 5000.0 * (F64(-frame) / 80.0).exp(), 20_000.0)
  })

  with_recording(scene, () => {
    expect run_command("analyze fish out") == CommandResult {
      stdout: summary("401 frames (375 skipped), 3 regions, 0 rises", "fitted", "1.330"),
    }
  })
}
