// Pixels that fade out of use.
import server/scenarios { CommandResult, run_command }
import /src/fixtures { Scene, film_row, given_fading, no_fading }
import /src/main { with_recording }
import ./results { entries_in, frame_name, saved_points, saved_rises, saved_text, summary, warning }
import ./scenes { FrameCount, Glow, bright_cell, noisy_cells }
import ./truths { expect_true_picture, expect_true_traces }

const halving = given_fading(0.0, 0.00700148667232268)

// Films 100 frames with no noise, in which the reference halves. Each region's signal is up by a
// fifth for five frames from its onset, if it has one.
fn halving_cells(pixels: [Glow], onsets: [Int], more_settings: Str) -> Scene {
  film_row(pixels.map(pixel => pixel.label), 100, more_settings, (at, frame) => {
    glow = pixels[at]
    is_active = onsets.get(glow.label - 1) is some(onset) and onset <= frame < onset + 5
    (glow.signal * if is_active { 1.2 } else { 1.0 }, glow.reference * 0.5.pow(F64(frame) / 99.0))
  })
}

// Two bright pixels, and two of the rim that have a higher ratio and fade out of use.
fn rimmed_cell(label: u16, rim_reference: F64) -> List<Glow> {
  List.filled(2, Glow { label, signal: 10_000.0, reference: 20_000.0 })
    + List.filled(2, Glow { label, signal: 8000.0, reference: rim_reference })
}

fn drift_warning(region: Int) -> Text {
  warning("region {region} has no pixel that stays bright enough, so its ratio may drift")
}

test "a rim that fades out doesn't invent a rise" with scenarios {
  with_recording(halving_cells(rimmed_cell(1, 4800.0), [], halving), () => {
    expect run_command("analyze fish out")
      == CommandResult { stdout: summary("100 frames, 1 region, 0 rises", "given", "0.500") }
    table = saved_text("traces.csv")
    rows = table.lines()
    expect rows[0].ends_with(
      ",pixels_used,pixels_saturated,pixels_too_dim,pixels_uncalibrated,pixels_faded"
    )
    expect rows[1].ends_with(",2,0,0,0,2") and rows[100].ends_with(",2,0,2,0,0")
  })
}

test "a rim that fades out doesn't hide a rise" with scenarios {
  with_recording(halving_cells(rimmed_cell(1, 6400.0), [80], halving), () => {
    expect run_command("analyze fish out")
      == CommandResult { stdout: summary("100 frames, 1 region, 1 rise", "given", "0.500") }
    expect saved_rises() == [(1, 80, 84)]
  })
}

test "a rim that fades out has no part in the automatic color scale" with scenarios {
  more_settings = each("", halving, `"rise": {"rest_frames": 50},`)
  with_recording(halving_cells(rimmed_cell(1, 6400.0), [], more_settings), () => {
    source = if more_settings == halving { "given" } else { "fitted" }
    expect run_command("analyze fish out")
      == CommandResult { stdout: summary("100 frames, 1 region, 0 rises", source, "0.500") }

    // The scale ends at twice the bright pixels' ratio.
    expect saved_text("legend.svg").contains(">1</text>")
  })
}

test "rims that fade out don't mislead the fit of fading" with scenarios {
  pixels = rimmed_cell(1, 4800.0) + rimmed_cell(2, 5600.0) + rimmed_cell(3, 6400.0)
  with_recording(halving_cells(pixels, [10, 70, 80], ""), () => {
    expect run_command("analyze fish out")
      == CommandResult { stdout: summary("100 frames, 3 regions, 3 rises", "fitted", "0.500") }
    expect saved_rises() == [(1, 10, 14), (2, 70, 74), (3, 80, 84)]
  })
}

// Only each region's last two pixels respond. In the last ten frames, region 1's are too dim in
// five, region 2's in six, and region 3's in four before they saturate.
test "a pixel has faded only if it's too dim in over half of the last ten frames" with scenarios {
  onsets: List<List<Int>> = [[10], [10, 30], [10, 30, 50, 70]]
  endings = ["d.d.d.d.d.", "dddddd....", "ddddssssss"]
  settings = no_fading + each("", `"rise": {"rest_frames": 9},`)
  scene = film_row(List.filled_by(12, at => u16(1 + at / 4)), 100, settings, (at, frame) => {
    is_active = at % 4 >= 2 and onsets[at / 4].any(onset => onset <= frame < onset + 5)
    reference = match endings[at / 4].get(frame - 90) {
      some('d') if at % 4 >= 2 => 1000.0
      some('s') if at % 4 >= 2 => 32_600.0
      else => 10_000.0
    }

    (if is_active { 10_000.0 } else { 5000.0 }, reference)
  })

  with_recording(scene, () => {
    expect run_command("analyze fish out").stdout.starts_with("100 frames, 3 regions, 5 rises\n")
    expect saved_rises() == [(1, 10, 14), (3, 10, 14), (3, 30, 34), (3, 50, 54), (3, 70, 74)]
  })
}

test "a region whose pixels all fade keeps them, with a warning" with scenarios {
  pixels = List.filled(2, Glow { label: 1, signal: 3000.0, reference: 6400.0 })
  with_recording(halving_cells(pixels, [20], halving), () => {
    expect run_command("analyze fish out") == CommandResult {
      stdout: summary("100 frames, 1 region, 1 rise", "given", "0.500"),
      stderr: warning("region 1 has no usable pixels in 32 of 100 frames") + drift_warning(1),
    }

    expect saved_rises() == [(1, 20, 24)]
  })
}

// Without rates, frames are measured first and drawn later. One at rest is too few to fit to.
test "a faded pixel is drawn, but is in no trace unless its region gets a warning" (
  seed: u32,
  frames: FrameCount,
  has_rates: Bool,
) with scenarios {
  (scene, truths) = fixtures.flickering(seed, frames)
  rates = if has_rates { no_fading } else { `"rise": {"rest_frames": 1},` }
  with_recording(
    Scene { ..scene, more_settings: rates + `"colors": {"low": 0, "high": 4},` },
    () => {
      run = run_command("analyze fish out")
      expect run.exit_code == 0
      expect_true_traces(scene.labels, truths, 0.0)
      expect_true_picture(entries_in(frame_name(0))[0], truths[0], 1.0)

      points = saved_points()
      for label in Set.of(scene.labels) {
        has_ratio = points.any(point => point.region == label and point.ratio is not none)
        expect run.stderr.contains(drift_warning(label))
          == (has_ratio and fixtures.keeps_faded(truths, scene.labels, label))
      }
    },
  )
}

// A third is lost quickly.
fn settles(frame: F64) -> F64 { (2.0 + (-frame / 5.0).exp()) / 3.0 }

// Region 1 is silent. Either it's all dim, or its reference marker is mostly in one part of it.
test "a rise that's only pixels fading out comes with a warning" with scenarios {
  dim = List.filled(200, Glow { label: 1, signal: 500.0, reference: 72.0 })
  patchy = [70.0, 1000.0].flat_map(reference => {
    List.filled(200, Glow { label: 1, signal: 500.0, reference })
  })

  pixels = each(dim, patchy) + bright_cell(2) + bright_cell(3)
  with_recording(noisy_cells(pixels, (_, _) => 1.0, settles), () => {
    run = run_command("analyze fish out")
    [(1, 0, last)] = saved_rises() else panic("its ratio falls as it loses pixels")
    expect run.stderr == warning(
      "region 1's rise in frames 0 to {last} may only be a change in which pixels are usable"
    )
  })
}
