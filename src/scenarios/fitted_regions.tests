// Which regions fading is fitted to, when some are faint or noisy.
import server/scenarios { CommandResult, run_command }
import /src/fixtures { Camera, Microscope, film_row }
import /src/main { with_recording }
import ./results { saved_rises, summary, warning }
import ./scenes { Glow, bright_cell, follows, noisy_cells }

fn brief_rise_in_first(region: Int, frame: F64) -> F64 {
  if region == 1 and 50.0 <= frame <= 53.0 { 1.15 } else { 1.0 }
}

test "regions with no signal don't hide a bright one's rise" with scenarios {
  unmarked = List.filled_by(200, at => Glow { label: u16(2 + at), signal: 1.0, reference: 3000.0 })
  scene = noisy_cells(
    bright_cell(1) + unmarked,
    (region, frame) => (-frame / 150.0).exp() * brief_rise_in_first(region, frame),
    _ => 1.0,
  )

  with_recording(scene, () => {
    expect run_command("analyze fish out").exit_code == 0
    expect saved_rises() == [(1, 50, 53)]
  })
}

test "regions that fade through min_reference don't hide a bright one's rise" with scenarios {
  faint = List.filled_by(400, at => Glow { label: u16(2 + at % 2), signal: 500.0, reference: 62.0 })
  scene = noisy_cells(bright_cell(1) + faint, brief_rise_in_first, frame => (-frame / 200.0).exp())
  with_recording(scene, () => {
    run = run_command("analyze fish out")
    expect run.stderr.contains("fading was fitted to just 1 region, as most are faint or hidden\n")
    expect run.exit_code == 0 and saved_rises() == [(1, 50, 53)]
  })
}

test "a fit to regions that are all faint comes with a warning" with scenarios {
  (signal, reference, is_faint) =
    each((3.0, 3000.0, true), (20.0, 3000.0, false), (500.0, 65.0, true), (500.0, 85.0, false))
  with_recording(
    noisy_cells([Glow { label: 1, signal, reference }], (_, _) => 1.0, _ => 1.0),
    () => {
      run = run_command("analyze fish out")
      expect run.stdout.contains("fading was fitted")
      expect run.stderr.contains("fading was fitted to faint regions") == is_faint
    },
  )
}

// Two silent regions' signals in each frame, at about ten counts, as a camera's noise left them.
const noisy_signals = [
  [
    9, 5, 14, 19, 11, 14, 14, 12, 12, 13, 9, 6, 5, 12, 11, 10, 3, 9, 10, 7, 8, 16, 14, 12, 11, 9, 9,
    12, 8, 9, 15, 6, 8, 15, 11, 11, 8, 6, 13, 3, 11, 8, 10, 4, 13, 12, 11, 11, 6, 11, 11, 10, 1, 10,
    10, 7, 10, 14, 10, 14, 8, 8, 11, 7, 5, 11, 10, 12, 7, 9, 11, 9, 9, 11, 8, 11, 6, 11, 18, 12, 9,
    5, 7, 9, 8, 11, 10, 12, 9, 12, 14, 7, 10, 10, 10, 13, 9, 7, 6, 6,
  ],
  [
    15, 9, 9, 14, 12, 7, 9, 11, 9, 6, 10, 11, 14, 13, 12, 8, 7, 7, 12, 13, 5, 12, 13, 14, 12, 13,
    11, 9, 10, 10, 7, 10, 13, 9, 14, 8, 11, 8, 13, 12, 13, 12, 12, 13, 11, 3, 10, 12, 4, 13, 10, 13,
    9, 11, 8, 9, 6, 11, 9, 8, 8, 7, 10, 10, 9, 14, 7, 9, 6, 9, 10, 5, 11, 4, 9, 9, 6, 14, 11, 6, 11,
    11, 8, 8, 13, 16, 11, 16, 5, 5, 10, 8, 11, 15, 7, 11, 10, 6, 9, 7,
  ],
]

test "noisy regions neither hide a bright one's rise nor change its correction" with scenarios {
  (labels, counts) =
    each<(List<u16>, Text)>(([1, 1, 2, 2, 3, 3], "3 regions"), ([1, 1, 0, 0, 0, 0], "1 region"))
  camera = Camera { saturation: 32_000, electrons_per_count: 2.0, read_noise: 1.0 }
  microscope = Microscope(frame_seconds: 1.0, min_reference: 60, camera: camera)
  scene = film_row(labels, 100, "", microscope, (at, frame) => {
    left = (-0.004 * F64(frame)).exp()
    if at < 2 {
      return (if follows([40], frame) { 24_000.0 } else { 20_000.0 }, 30_000.0 * left)
    }

    (F64((noisy_signals[at / 2 - 1][frame] + at % 2) / 2), 500.0 * left)
  })

  with_recording(scene, () => {
    expect run_command("analyze fish out").stdout
      == summary("100 frames, {counts}, 1 rise", "fitted", "0.673")
    expect saved_rises() == [(1, 40, 43)]
  })
}

test "regions with about three and a half times the best one's noise are left out, with a warning"
    with scenarios {
  scene = film_row([1, 1, 2, 2, 3, 3], 100, (at, frame) => {
    signal = if at >= 2 { 30.0 } else if follows([50], frame) { 468.0 } else { 360.0 }
    (signal, 30_000.0 * (-0.004 * F64(frame)).exp())
  })

  with_recording(scene, () => {
    expect run_command("analyze fish out") == CommandResult {
      stdout: summary("100 frames, 3 regions, 1 rise", "fitted", "0.673"),
      stderr: warning("fading was fitted to just 1 region, as most are faint or hidden"),
    }

    expect saved_rises() == [(1, 50, 53)]
  })
}
