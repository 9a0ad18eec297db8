// Fading that is given or fitted, beside brief and repeated activity, and after a late shutter.
import random
import server/scenarios { CommandResult, read_file, run_command }
import /src/fixtures {
  Camera, Microscope, Scene, film_row, given_fading, no_fading, skip_frames, twelve_bit,
}
import /src/main { with_recording }
import ./results { saved_rises, saved_text, summary }
import ./scenes { follows, halving_pixel, halving_pixel_fading }

test "a fading reference isn't a rise, and doesn't hide one" with scenarios {
  with_recording(halving_pixel(10, 14, each("", halving_pixel_fading)), () => {
    printed = run_command("analyze fish out").stdout
    expect printed.contains(" 1 rise\n") and printed.contains("scaled by 0.500")
    expect read_file("out/summary.txt") == printed
    expect saved_text("rises.csv").contains("\n1,10,14,")
  })
}

test "a lasting response after a quiet start isn't taken for fading" with scenarios {
  with_recording(halving_pixel(32, 60, `"rise": {"rest_frames": 32},`), () => {
    expect run_command("analyze fish out").stdout.contains("scaled by 0.500")
    expect saved_text("rises.csv").contains("\n1,32,60,")
  })
}

test "a rate that would overflow is refused, even with a single frame" with scenarios {
  scene = Scene {
    width: 1,
    labels: [1],
    signal: [[600]],
    reference: [[1100]],
    microscope: Microscope { ..twelve_bit, frame_seconds: 2.0 },
    more_settings: given_fading(1e308, 0.0),
  }

  with_recording(scene, () => { expect run_command("analyze fish out").exit_code == 1 })
}

test "a rise in a long recording's first few frames isn't taken for fading" with scenarios {
  var rng = random.new(1)
  scene = film_row([1], 600, "", twelve_bit, (_, frame) => {
    light = (2700.0 + 300.0 * (F64(-frame) / 12.0).exp()) * if frame < 4 { 1.25 } else { 1.0 }
    (light + 60.0 * rng.normal(), 3000.0)
  })

  with_recording(scene, () => {
    expect run_command("analyze fish out").stdout.contains(" 1 rise\n")
    expect saved_text("rises.csv").contains("\n1,0,3,")
  })
}

const sixteen_bit = Microscope(frame_seconds: 1.0, min_reference: 60, camera: Camera {
  saturation: 65_535,
  electrons_per_count: 10.0,
  read_noise: 1.0,
})

// Analyzes three regions in frames a second apart. `signal` gets a region and a time. Returns what
// was printed, and each rise's region, first frame and last frame.
fn analyze_three_regions(
  signal: fn(Int, F64) -> F64,
  reference: fn(F64) -> F64,
  more_settings: Str = "",
  frames: Size = 200,
) -> (Text, List<(Int, Int, Int)>) {
  labels: List<u16> = [1, 1, 2, 2, 3, 3]
  scene = film_row(labels, frames, more_settings, sixteen_bit, (at, frame) => {
    (region, second) = (labels[at], F64(frame))
    (F64(14_000 + 2000 * region) * signal(region, second), 30_000.0 * reference(second))
  })

  var printed = "", found = List<(Int, Int, Int)>()
  with_recording(scene, () => {
    run = run_command("analyze fish out")
    expect run.exit_code == 0 and run.stderr == ""
    printed = run.stdout
    found = saved_rises()
  })

  (printed, found)
}

fn fades_fast(second: F64) -> F64 {
  0.25 * (-second / 15.0).exp() + 0.75 * (-second / 1000.0).exp()
}

fn fades_evenly(second: F64) -> F64 { (-second / 300.0).exp() }

test "fading that starts fast isn't a rise" with scenarios {
  (printed, found) = analyze_three_regions((_, second) => fades_fast(second), fades_evenly)
  expect found == []
  expect printed == summary("200 frames, 3 regions, 0 rises", "fitted", "0.838")
}

test "a reference whose fading starts fast doesn't hide an early rise" with scenarios {
  (printed, found) = analyze_three_regions((region, second) => {
    fades_evenly(second) * if region == 2 and 8.0 <= second <= 11.0 { 1.15 } else { 1.0 }
  }, fades_fast)

  expect found == [(2, 8, 11)]
  expect printed == summary("200 frames, 3 regions, 1 rise", "fitted", "1.193")
}

test "a brief rise in every region is told from fading that starts fast" with scenarios {
  (printed, found) = analyze_three_regions(
    (_, second) => fades_fast(second) * if 60.0 <= second <= 64.0 { 1.5 } else { 1.0 },
    fades_evenly,
  )
  expect found == [(1, 60, 64), (2, 60, 64), (3, 60, 64)]
  expect printed == summary("200 frames, 3 regions, 3 rises", "fitted", "0.838")
}

test "fading that starts fast is fitted at rest, and carries on after it" with scenarios {
  (printed, found) = analyze_three_regions(
    (_, second) => fades_fast(second) * if second >= 150.0 { 1.4 } else { 1.0 },
    fades_evenly,
    `"rise": {"rest_frames": 150},`,
  )
  expect found == [(1, 150, 199), (2, 150, 199), (3, 150, 199)]
  expect printed == summary("200 frames, 3 regions, 3 rises", "fitted", "0.838")
}

test "one region that starts high isn't fading that starts fast" with scenarios {
  (printed, found) = analyze_three_regions(
    (region, second) => if region == 1 { 1.0 + 0.5 * (-second / 10.0).exp() } else { 1.0 },
    fades_evenly,
  )
  expect found == [(1, 0, 29)]
  expect printed == summary("200 frames, 3 regions, 1 rise", "fitted", "0.515")
}

test "given rates are kept to, even if the fading starts fast" with scenarios {
  (printed, found) = analyze_three_regions(
    (_, second) => fades_fast(second),
    fades_evenly,
    given_fading(0.001, 0.0033),
  )
  expect found == [(1, 0, 36), (2, 0, 36), (3, 0, 36)]
  expect printed == summary("200 frames, 3 regions, 3 rises", "given", "0.633")
}

// Regions 1 and 2 respond to each stimulus: up 40%, then falling evenly to rest.
data Stimuli { first: Size, period: Size, response_frames: Size }

const every_twenty = Stimuli { first: 20, period: 20, response_frames: 5 }
const every_thirty = Stimuli { first: 25, period: 30, response_frames: 10 }

fn Stimuli.activity(self, region: Int, second: F64) -> F64 {
  since = second.to_int_clamped() - @first
  if region == 3 or since < 0 { return 1.0 }
  1.0 + 0.4 * max(1.0 - F64(since % @period) / F64(@response_frames), 0.0)
}

fn Stimuli.rises(self, frames: Size) -> List<(Int, Int, Int)> {
  var all = List<(Int, Int, Int)>()
  for region in 1..=2 {
    for onset in @first..frames by @period {
      all.push((region, onset, min(onset + @response_frames, frames) - 1))
    }
  }

  all
}

test "responses to a repeated stimulus aren't fading, wherever the recording stops" with scenarios {
  frames = each(2010, 2005)
  (printed, found) = analyze_three_regions(
    (region, second) => every_twenty.activity(region, second),
    _ => 1.0,
    frames: frames,
  )
  expect printed
    == summary("{frames.with_commas()} frames, 3 regions, 200 rises", "fitted", "1.000")
  expect found == every_twenty.rises(frames)
}

test "repeated responses are told from a fading reference" with scenarios {
  stimuli = Stimuli { ..every_twenty, response_frames: 7 }
  (printed, found) = analyze_three_regions(
    (region, second) => stimuli.activity(region, second),
    second => (-second / 6000.0).exp(),
    frames: 2020,
  )
  expect printed == summary("2,020 frames, 3 regions, 200 rises", "fitted", "0.714")
  expect found == stimuli.rises(2020)
}

fn settles_fast(second: F64) -> F64 {
  0.25 * (-second / 75.0).exp() + 0.75 * (-second / 15_000.0).exp()
}

fn fades_slowly(second: F64) -> F64 { (-second / 9000.0).exp() }

test "repeated responses are told from a signal whose fading starts fast" with scenarios {
  brightness = each(0.75, 1.0)
  (printed, found) = analyze_three_regions(
    (region, second) => brightness * settles_fast(second) * every_thirty.activity(region, second),
    fades_slowly,
    frames: 3000,
  )
  expect printed == summary("3,000 frames, 3 regions, 200 rises", "fitted", "1.167")
  expect found == every_thirty.rises(3000)
}

test "repeated responses are told from a reference whose fading starts fast" with scenarios {
  (printed, found) = analyze_three_regions(
    (region, second) => fades_slowly(second) * every_thirty.activity(region, second),
    settles_fast,
    frames: 3000,
  )
  expect printed == summary("3,000 frames, 3 regions, 200 rises", "fitted", "0.857")
  expect found == every_thirty.rises(3000)
}

test "repeated responses in most regions don't hide another's small rise" with scenarios {
  (printed, found) = analyze_three_regions(
    (region, second) => {
      if region == 3 and 1010.0 <= second <= 1013.0 {
        1.1
      } else {
        every_twenty.activity(region, second)
      }
    },
    _ => 1.0,
    frames: 2010,
  )

  expect printed == summary("2,010 frames, 3 regions, 201 rises", "fitted", "1.000")
  expect found == every_twenty.rises(2010) + [(3, 1010, 1013)]
}

test "repeated responses are found with given rates" with scenarios {
  (printed, found) = analyze_three_regions(
    (region, second) => every_twenty.activity(region, second),
    _ => 1.0,
    no_fading,
    2010,
  )
  expect printed == summary("2,010 frames, 3 regions, 200 rises", "given", "1.000")
  expect found == every_twenty.rises(2010)
}

// What's left of 20,000 counts in a frame, if this share is quickly lost from frame 30 on.
fn after_shutter(frame: Int, share: F64) -> F64 {
  left = 1.0 - share + share * (F64(30 - frame) / 5.0).exp()
  if frame < 30 { 0.0 } else { 20_000.0 * left }
}

test "quick fading after a late shutter isn't a rise" with scenarios {
  scene = film_row([1, 2, 3], 200, skip_frames([(0, 29)]), (_, frame) => {
    (after_shutter(frame, 0.2), after_shutter(frame, 0.0))
  })

  with_recording(scene, () => {
    expect run_command("analyze fish out") == CommandResult {
      stdout: summary("200 frames (30 skipped), 3 regions, 0 rises", "fitted", "1.250"),
    }
  })
}

test "quick fading after a late shutter doesn't hide a rise" with scenarios {
  scene = film_row([1, 2, 3], 200, "", (at, frame) => {
    response = if at == 0 and follows([32], frame) { 4000.0 } else { 0.0 }
    (after_shutter(frame, 0.0) + response, after_shutter(frame, 0.25))
  })

  with_recording(scene, () => {
    run = run_command("analyze fish out")
    expect run.stdout == summary("200 frames, 3 regions, 1 rise", "fitted", "0.750")
    expect run.stderr.contains("no usable pixels in 30 of 200") and saved_rises() == [(1, 32, 35)]
  })
}

test "fitted fading starts after skipped frames, and given rates at frame 0" with scenarios {
  (rates, source, factor) =
    each(("", "fitted", "0.729"), (given_fading(0.0, 0.004), "given", "0.673"))
  scene = film_row([1, 2, 3], 100, rates + skip_frames([(0, 19)]), (at, frame) => {
    signal = if at == 1 and follows([50], frame) { 13_000.0 } else { 10_000.0 }
    (signal, 30_000.0 * (-0.004 * F64(frame)).exp())
  })

  with_recording(scene, () => {
    expect run_command("analyze fish out") == CommandResult {
      stdout: summary("100 frames (20 skipped), 3 regions, 1 rise", source, factor),
    }

    expect saved_rises() == [(2, 50, 53)]
  })
}
