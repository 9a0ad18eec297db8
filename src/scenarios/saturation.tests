// Regions that saturate in part.
import server/scenarios { CommandResult, run_command }
import /src/fixtures { Scene, film_row, no_fading, skip_frames }
import /src/main { with_recording }
import ./results { saturation_warning, summary }
import ./scenes { FrameCount }

// Region 1 is nine pixels of cell, which saturate if their signal doubles, and one of silent
// tissue.
fn saturating_scene(more_settings: Str, activity: fn(Int) -> F64) -> Scene {
  film_row(List.filled(10, u16(1)) + [2, 3], 100, more_settings, (at, frame) => {
    match at {
      0..=8 => (min(22_000.0 * activity(frame), 32_500.0), 22_000.0)
      9 => (8000.0, 8000.0)
      else => (20_000.0, 20_000.0)
    }
  })
}

test "a response that saturation splits in two comes with a warning" with scenarios {
  scene = saturating_scene("", frame => 1.0 + (-(F64(frame - 45) / 6.0).powi(2)).exp())
  with_recording(scene, () => {
    expect run_command("analyze fish out") == CommandResult {
      stdout: summary("100 frames, 3 regions, 2 rises", "fitted", "1.000"),
      stderr: saturation_warning(1, 11, 100),
    }
  })
}

test "a response that saturation hides comes with a warning, which counts kept frames"
    with scenarios {
  scene =
    saturating_scene(skip_frames([(48, 52)]), frame => if frame / 10 == 4 { 2.0 } else { 1.0 })
  with_recording(scene, () => {
    expect run_command("analyze fish out") == CommandResult {
      stdout: summary("100 frames (5 skipped), 3 regions, 0 rises", "fitted", "1.000"),
      stderr: saturation_warning(1, 8, 95),
    }
  })
}

test "a region is warned of just when its ratios differ in how many pixels saturated" (
  seed: u32,
  frames: FrameCount,
  skips_first: Bool,
) with scenarios {
  (scene, truths) = fixtures.flickering(seed, frames)
  skipped = if skips_first { frames / 2 } else { 0 }
  skips = if skipped > 0 { skip_frames([(0, skipped - 1)]) } else { "" }
  with_recording(Scene { ..scene, more_settings: no_fading + skips }, () => {
    run = run_command("analyze fish out")
    (kept, labels) = (truths[skipped..], Set.of(scene.labels).keys().sorted())
    left_out = fixtures.left_out(kept, scene.labels)
    warnings = labels.filter(label => label != 0).filter_map(label => {
      own = List.filled_by(scene.labels.size, at => at).filter(at => scene.labels[at] == label)
      with_ratio =
        kept.filter(frame => own.any(at => frame[at] is :usable(_, _) and not left_out[at]))
      counts = with_ratio.map(frame => own.count(at => frame[at] is :saturated))
      if Set.of(counts).size < 2 { return none }
      saturated = kept.count(frame => own.any(at => frame[at] is :saturated))
      some(saturation_warning(label, saturated, kept.size))
    })

    expect run.exit_code == 0
    expect run.stderr.lines().filter(line => line.contains("saturated")).map(line => "{line}\n")
      == warnings
  })
}
