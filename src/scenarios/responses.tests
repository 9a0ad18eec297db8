// Responses to stimuli: their trials, averages, verdicts and maps.
import server/scenarios { CommandResult, read_file, run_command }
import /src/fixtures { Microscope, Scene, film_row, given_fading, no_fading, twelve_bit }
import /src/main { with_recording }
import ./results { colors_in, entries_in, rounded_lines, saved_text, summary, warning }
import ./scenes {
  five_flashes, flashes, follows, halving_pixel, halving_pixel_fading, listing, stimulus,
}

// Each flash raises region 1 by a fifth, lowers region 3 by as much, and raises region 4 by 4%.
// Region 5 doubles just once.
fn flashed_scene() -> Scene {
  film_row([1, 2, 3, 4, 5], 100, five_flashes, (at, frame) => {
    answers = [
      12_000.0,
      10_000.0,
      8000.0,
      10_400.0,
      if frame / 10 == 5 { 20_000.0 } else { 10_000.0 },
    ]
    (if follows(flashes, frame) { answers[at] } else { 10_000.0 }, 20_000.0)
  })
}

test "a response has to be both reliable and large enough" with scenarios {
  with_recording(flashed_scene(), () => {
    stdout = summary("100 frames, 5 regions, 6 rises", "given", "1.000")
      + "flash: 5 trials, 1 up, 1 down, 3 unchanged, 0 unjudged\n"
    expect run_command("analyze fish out") == CommandResult { stdout }
    expect read_file("out/summary.txt") == stdout
    expect saved_text("maps/flash.svg").contains(">-0.5<")
    expect rounded_lines("responses.csv") == [
      "stimulus,region,trials,response,error,p,verdict,fewest_pixels,most_pixels",
      "flash,1,5,0.2,0,0,up,1,1",
      "flash,2,5,0,0,1,unchanged,1,1",
      "flash,3,5,-0.2,0,0,down,1,1",
      "flash,4,5,0.04,0,0,unchanged,1,1",
      "flash,5,5,0.2,0.2,0.3739,unchanged,1,1",
    ]
  })
}

// Regions 1 and 2 each answer one loom. Region 3 is busy, and is higher after those on the left.
test "each stimulus has its own line, in the order listed, and fading is no response"
    with scenarios {
  rates = given_fading(0.0, 0.012)
  looms = listing([stimulus("right-loom", "110, 30, 70"), stimulus("left_loom", "10, 50, 90", 8)])
  scene = film_row([1, 2, 3, 4], 120, rates + looms, (at, frame) => {
    is_raised = follows(if at == 1 { [30, 70, 110] } else { [10, 50, 90] }, frame) and at < 3
    rest = if at == 2 { [10_000.0, 19_000.0, 13_000.0, 16_000.0][frame % 4] } else { 10_000.0 }
    (rest + if is_raised { 3000.0 } else { 0.0 }, 30_000.0 * (-0.012 * F64(frame)).exp())
  })

  with_recording(scene, () => {
    expect run_command("analyze fish out").stdout
      == summary("120 frames, 4 regions, 6 rises", "given", "0.240")
        + "right-loom: 3 trials, 1 up, 0 down, 3 unchanged, 0 unjudged\n"
        + "left_loom: 3 trials, 2 up, 0 down, 2 unchanged, 0 unjudged\n"
  })
}

// One pixel, which is up by a fifth in frames 4 to 7, 30 to 33 and 56 to the last.
fn thrice_raised(stimuli: [Text]) -> Scene {
  film_row([1], 60, no_fading + listing(stimuli), (_, frame) => {
    (if follows([4, 30, 56], frame) { 12_000.0 } else { 10_000.0 }, 20_000.0)
  })
}

test "trials that reach outside the recording are skipped, with a warning" with scenarios {
  stimuli = [
    stimulus("fits", "4, 30, 56"),
    stimulus("early", "4, 30, 56", before: 5),
    stimulus("late", "4, 30, 56, 500", after: 5),
    stimulus("never", "60"),
    stimulus("once", "30"),
  ]
  with_recording(thrice_raised(stimuli), () => {
    expect run_command("analyze fish out") == CommandResult {
      stdout: summary("60 frames, 1 region, 3 rises", "given", "1.000")
        + "fits: 3 trials, 1 up, 0 down, 0 unchanged, 0 unjudged\n"
        + "early: 2 trials, 0 up, 0 down, 0 unchanged, 1 unjudged\n"
        + "late: 2 trials, 0 up, 0 down, 0 unchanged, 1 unjudged\n"
        + "never: 0 trials, 0 up, 0 down, 0 unchanged, 1 unjudged\n"
        + "once: 1 trial, 0 up, 0 down, 0 unchanged, 1 unjudged\n",
      stderr: warning("early: skipped 1 of 3 trials, which reach outside the recording")
        + warning("late: skipped 2 of 4 trials, which reach outside the recording")
        + warning("never: skipped 1 of 1 trials, which reach outside the recording"),
    }

    expect rounded_lines("responses.csv")[1..] == [
      "fits,1,3,0.2,0,0,up,1,1",
      "early,1,2,0.2,0,,unjudged,1,1",
      "late,1,2,0.16,0,,unjudged,1,1",
      "never,1,0,,,,unjudged,,",
      "once,1,1,0.2,,,unjudged,1,1",
    ]
  })
}

// Region 1 saturates in three trials, and region 2 in the two that would lower it. Region 3 has no
// signal. Region 4's second pixel saturates after each flash, and region 5's answers them but
// fades.
fn gappy_scene() -> Scene {
  film_row([1, 2, 3, 4, 4, 5, 5], 110, five_flashes, (at, frame) => {
    second = if frame % 40 >= 30 { 5000.0 } else { 12_000.0 }
    answers = [12_000.0, second, 0.0, 10_000.0, 32_600.0, 10_000.0, 20_000.0]
    signal = match (at, frame) {
      (0, 6 | 33 | 51) | (1, 26 | 73) => 32_600.0
      (2, _) => 0.0
      else => if follows(flashes, frame) { answers[at] } else { 10_000.0 }
    }

    (signal, if at == 6 and frame >= 100 { 1000.0 } else { 20_000.0 })
  })
}

test "a trial only counts for a region that has a ratio all through it" with scenarios {
  with_recording(gappy_scene(), () => {
    expect run_command("analyze fish out").stdout
      == summary("110 frames, 5 regions, 8 rises", "given", "1.000")
        + "flash: 5 trials, 1 up, 0 down, 2 unchanged, 2 unjudged\n"
    expect rounded_lines("responses.csv")[1..] == [
      "flash,1,2,0.2,0,,unjudged,1,1",
      "flash,2,3,0.2,0,0,up,1,1",
      "flash,3,5,,,,unjudged,1,1",
      "flash,4,5,0,0,1,unchanged,1,2",
      "flash,5,5,0,0,1,unchanged,1,1",
    ]
  })
}

test "a time on a frame starts there, and one just after it starts at the next" with scenarios {
  stimuli = [
    stimulus("exact", "0.9, 2.7, 5.4", 1, 1),
    stimulus("between", "1.51, 3.7, 6.600002", 1, 1),
  ]
  microscope = Microscope { ..twelve_bit, frame_seconds: 0.3 }
  scene = film_row([1, 2], 30, no_fading + listing(stimuli), microscope, (at, frame) => {
    (if [[3, 9, 18], [6, 13, 23]][at].has(frame) { 1200.0 } else { 1000.0 }, 2000.0)
  })

  with_recording(scene, () => {
    expect run_command("analyze fish out").stdout
      == summary("30 frames, 2 regions, 0 rises", "given", "1.000")
        + "exact: 3 trials, 1 up, 0 down, 1 unchanged, 0 unjudged\n"
        + "between: 3 trials, 1 up, 0 down, 1 unchanged, 0 unjudged\n"
  })
}

// Regions 1 and 2 have a p just either side of 0.01. Region 3 always gains as much, though its
// baseline doubles from each tap to the next.
fn tapped_scene() -> Scene {
  film_row([1, 2, 3], 60, no_fading + listing([stimulus("tap", "10, 30, 50")]), (at, frame) => {
    tap = frame / 20
    gain = [2500 + 500 * tap, 2450 + 550 * tap, 2000][at]
    rest = if at == 2 { 4000 << tap } else { 10_000 }
    (F64(rest + gain * Int(follows([10, 30, 50], frame))), 20_000.0)
  })
}

test "a few trials are judged by Student's t, against their mean baseline" with scenarios {
  with_recording(tapped_scene(), () => {
    expect run_command("analyze fish out").stdout
      == summary("60 frames, 3 regions, 6 rises", "given", "1.000")
        + "tap: 3 trials, 2 up, 0 down, 1 unchanged, 0 unjudged\n"
    expect rounded_lines("responses.csv")[1..3]
      == ["tap,1,3,0.3,0.0289,0.0091,up,1,1", "tap,2,3,0.3,0.0318,0.011,unchanged,1,1"]
    expect rounded_lines("responses.csv")[3] == "tap,3,3,0.2143,0,0,up,1,1"
  })
}

// These counts give exact ratios. The pixel rises by an eighth, and the next falls by as much.
test "a response of just the rise's fraction is large enough" with scenarios {
  (fraction, verdicts) =
    each((0.125, "1 up, 1 down, 1"), (0.1251, "0 up, 0 down, 3"), (0.0, "1 up, 1 down, 1"))
  rise = "\"rise\": \{\"fraction\": {fraction}},"
  scene = film_row([1, 2, 3], 100, five_flashes + rise, (at, frame) => {
    (if follows(flashes, frame) { [9216.0, 7168.0, 8192.0][at] } else { 8192.0 }, 16_384.0)
  })

  with_recording(scene, () => {
    expect run_command("analyze fish out").stdout.ends_with("{verdicts} unchanged, 0 unjudged\n")
  })
}

// The ratio is the frame's number plus 1, so the baselines are 1.5 and 2.5. Region 9 is too dim.
test "overlapping trials are each averaged whole, from their own baselines" with scenarios {
  stimuli = [stimulus("twice", "1.5, 1", 2, 2), stimulus("once", "2", 1, 1)]
  scene = film_row([9, 4], 5, no_fading + listing(stimuli), twelve_bit, (at, frame) => {
    (F64(256 * (frame + 1) + if frame == 4 { 512 } else { 0 }), [10.0, 256.0][at])
  })

  with_recording(scene, () => {
    expect run_command("analyze fish out").exit_code == 0
    expect read_file("out/averages.csv") == """
      stimulus,region,frame,seconds,change,error
      twice,4,-2,-1,-0.25,0
      twice,4,-1,-0.5,0.25,0
      twice,4,0,0,0.75,0
      twice,4,1,0.5,1.75,0.5
      twice,9,-2,-1,,
      twice,9,-1,-0.5,,
      twice,9,0,0,,
      twice,9,1,0.5,,
      once,4,-1,-0.5,0,
      once,4,0,0,0.75,
      once,9,-1,-0.5,,
      once,9,0,0,,

      """
  })
}

test "a trial that's longer than the recording has empty rows, if they're few enough"
    with scenarios {
  most = Int.max_value()
  (before, after, rows) = each((4, 100, 104), (1, 1_000_000, 0), (most, 1, 0), (most, most, 0))
  with_recording(thrice_raised([stimulus("long", "30", before, after)]), () => {
    expect run_command("analyze fish out").stdout.contains("long: 0 trials,")
    lines = rounded_lines("averages.csv")[1..]
    expect lines == List.filled_by(rows, at => "long,1,{at - before},{at - before},,")
  })
}

test "a bad stimulus is a bad setting, and leaves no results" with scenarios {
  (bad, message) = each(
    (stimulus("flash", "10, 29.5, 50, 30"), "flash: the times 29.5 and 30 have the same onset"),
    (stimulus("../flash", "10, 30, 50"), "stimuli[0].name"),
  )

  with_recording(thrice_raised([bad]), () => {
    run = run_command("analyze fish out")
    expect run.exit_code == 1 and run.stdout == "" and read_file("out/traces.csv") is none
    expect run.stderr.starts_with("twocolor: settings.json: ") and run.stderr.contains(message)
  })
}

const blue: List<u8> = [49, 54, 149]
const yellow: List<u8> = [255, 255, 191]
const red: List<u8> = [165, 0, 38]
const black: List<u8> = [0, 0, 0]
const white: List<u8> = [255, 255, 255]
const gray: List<u8> = [96, 96, 96]

// The trials are frames 6 to 13 and 16 to 23. Just the first two pixels are marked.
test "a map shows each pixel's change, or else its first fault in any frame of the trials"
    with scenarios {
  stimuli = [stimulus("tap", "5, 10, 19.5"), stimulus("never", "0")]
  labels = List.filled_by(11, at => u16(Int(at < 2)))
  scene = film_row(labels, 40, no_fading + listing(stimuli), twelve_bit, (at, frame) => {
    is_after = follows([10, 20], frame)
    match (at, frame) {
      (1, 30..=39) | (4, 23) | (5, 6) | (6, 6) => (1000.0, 10.0)
      (3, 5 | 14 | 15 | 24 | 39) | (5, 12) | (7, 6) | (10, 20) => (4000.0, 1000.0)
      (1, _) => (if is_after { 1500.0 } else { 1000.0 }, 1000.0)
      (2, _) => (if is_after { 400.0 } else { 1000.0 }, 1000.0)
      (8 | 10, _) => (if is_after { 1000.0 } else { 0.0 }, 1000.0)
      (9, _) => (if is_after { -80.0 } else { -40.0 }, 1000.0)
      else => (1000.0, 1000.0)
    }
  })

  flat = List.filled_by(11, at => u16(if at is 6 | 7 { fixtures.offset } else { 2000 }))
  with_recording(Scene { ..scene, signal_flat: flat, reference_flat: flat }, () => {
    expect run_command("analyze fish out").exit_code == 0
    expect colors_in("maps/tap.png")
      == [yellow, red, blue, yellow, black, white, gray, white, black, black, white]
    expect colors_in("maps/never.png") == List.filled(11, black)
  })
}

test "fading is no change in a map" with scenarios {
  with_recording(
    halving_pixel(0, 1, each("", halving_pixel_fading) + listing([stimulus("tap", "15", 20, 20)])),
    () => {
      expect run_command("analyze fish out").exit_code == 0
      expect colors_in("maps/tap.png") == [yellow]
    },
  )
}

test "each of many stimuli has its own map" with scenarios {
  stimuli = List.filled_by(35, at => stimulus("s{at}", "{at + 1}", 1, 1))
  with_recording(thrice_raised(stimuli), () => {
    expect run_command("analyze fish out").exit_code == 0
    for onset in 1..=35 {
      step = match onset {
        4 | 30 => 177
        8 | 34 => 84
        else => 126
      }

      expect entries_in("maps/s{onset - 1}.png") == [[u8(3 + step)]]
      expect saved_text("maps/s{onset - 1}.svg").contains(">s{onset - 1}: ")
    }
  })
}
