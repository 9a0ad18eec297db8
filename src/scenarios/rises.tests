// What counts as a rise, once offsets, leakage and lighting are allowed for.
import server/scenarios { CommandResult, run_command }
import /src/fixtures { Camera, Microscope, Scene, bright, film_row }
import /src/main { with_recording }
import ./results { saved_rises, summary, warning }
import ./scenes { follows }

const labels: List<u16> = [1, 1, 2, 2, 3, 3]

// Region 1's signal marker rises by 10% and region 2's by 4%. Their counts rise by under 2%.
test "a rise is measured after each color's offset and leakage are removed" with scenarios {
  (signal_offset, reference_offset) = (8192, 4096)
  microscope = Microscope {
    ..bright,
    signal: Camera { ..bright.signal, leakage: 0.5 },
    reference: Camera { ..bright.reference, leakage: 0.125 },
  }

  filmed = film_row(labels, 60, "", microscope, (at, frame) => {
    signal = if follows([20], frame) { [4400.0, 4160.0, 4000.0][at / 2] } else { 4000.0 }
    (
      F64(signal_offset - fixtures.offset) + signal + 0.5 * 20_000.0,
      F64(reference_offset - fixtures.offset) + 20_000.0 + 0.125 * signal,
    )
  })

  scene = Scene {
    ..filmed,
    signal_dark: labels.map(_ => u16(signal_offset)),
    reference_dark: labels.map(_ => u16(reference_offset)),
    signal_flat: labels.map(_ => u16(signal_offset + 10_000)),
    reference_flat: labels.map(_ => u16(reference_offset + 10_000)),
  }

  with_recording(scene, () => {
    expect run_command("analyze fish out")
      == CommandResult { stdout: summary("60 frames, 3 regions, 1 rise", "fitted", "1.000") }
    expect saved_rises() == [(1, 20, 23)]
  })
}

// Region 2 gets 7% of the signal flat's average light, and region 3 under 4%.
test "a region that a flat leaves nearly unlit isn't searched for rises" with scenarios {
  filmed = film_row(labels, 60, (_, frame) => {
    (if follows([20], frame) { 13_000.0 } else { 10_000.0 }, 20_000.0)
  })

  signal_flat = labels.map(label => u16(fixtures.offset + [20_736, 512, 256][label - 1]))
  with_recording(Scene { ..filmed, signal_flat }, () => {
    expect run_command("analyze fish out") == CommandResult {
      stdout: summary("60 frames, 3 regions, 2 rises", "fitted", "1.000"),
      stderr: warning("region 3 has no usable pixels at rest, so it wasn't searched for rises"),
    }

    expect saved_rises() == [(1, 20, 23), (2, 20, 23)]
  })
}

test "the settings say how long and how high a rise has to be" with scenarios {
  scene = film_row(labels, 60, `"rise": {"frames": 1, "fraction": 0.3},`, (at, frame) => {
    match (labels[at], frame) {
      (1, 10 | 40) => (14_000.0, 20_000.0)
      (2, 20..=23) => (12_000.0, 20_000.0)
      else => (10_000.0, 20_000.0)
    }
  })

  with_recording(scene, () => {
    expect run_command("analyze fish out")
      == CommandResult { stdout: summary("60 frames, 3 regions, 2 rises", "fitted", "1.000") }
    expect saved_rises() == [(1, 10, 10), (1, 40, 40)]
  })
}
