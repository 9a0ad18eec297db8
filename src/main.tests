// These tests run the real main on a simulated machine.
import server/scenarios {
  CommandResult, check_all_or_nothing, check_concurrent, read_file, run_command, write_file,
}
import ./fixtures {
  Camera, Microscope, Scene, Truth, film_row, given_fading, no_fading, skip_frames, twelve_bit,
}
import ./larva
import ./reports
import ./scenarios/results {
  PointRow, colors_in, entries_in, frame_name, saturation_warning, saved_points, saved_rises,
  saved_text, summary, warning,
}
import ./scenarios/scenes {
  Glow, bright_cell, halving_pixel, halving_pixel_fading, listing, noisy_cells, stimulus,
}

// Three pixels in a row. The first two are a cell that doubles in frames 2 to 5, where first one
// and then both of them saturate. The third is a region whose reference is always too dim.
fn small_scene() -> Scene {
  Scene {
    width: 3,
    labels: [4, 4, 9],
    signal: [
      [356, 356, 356],
      [356, 356, 356],
      [612, 612, 999],
      [612, 4095, 999],
      [4095, 4095, 999],
      [612, 612, 999],
      [356, 356, 356],
      [356, 356, 356],
    ],
    reference: List.filled(8, [1124, 1124, 149]),
  }
}

// Runs `steps` on a machine that has the scene in the folder fish/.
pub fn with_recording(scene: Scene, steps: fn()) {
  scenarios.run(main, autostart: false, () => {
    for (name, bytes) in scene.files() { write_file("fish/{name}", bytes) }
    steps()
  })
}

test "a small recording, worked by hand" with scenarios {
  with_recording(small_scene(), () => {
    expect run_command("analyze fish out") == CommandResult {
      stdout: "8 frames, 2 regions, 1 rise\n",
      stderr: warning("region 4 has no usable pixels in 1 of 8 frames")
        + saturation_warning(4, 2, 8)
        + warning("region 9 has no usable pixels at rest, so it wasn't searched for rises")
        + warning("fading wasn't allowed for: there's too little rest to fit it, so set its rates"),
    }

    table = saved_text("traces.csv")
    rows = table.lines()
    expect rows.size == 17
    expect rows[1] == "4,0,0,0.25,0.01243441,0,2,0,0,0,0"
    expect rows[4] == "4,3,1.5,0.5,0.02715125,1,1,1,0,0,0"
    expect rows[5] == "4,4,2,,,,0,2,0,0,0"
    expect rows[16] == "9,7,3.5,,,,0,0,1,0,0"
    expect read_file("out/rises.csv") == reports.rises_header + "4,2,5,1,1,2.5,0.25,0.5,1,1\n"
  })
}

test "a frame shows ratios in color, saturation in white and dimness in black" with scenarios {
  scene = Scene { ..small_scene(), more_settings: `"colors": {"low": 0.25, "high": 0.5},` }
  with_recording(scene, () => {
    expect run_command("analyze fish out").exit_code == 0
    expect colors_in(frame_name(3)) == [[253, 231, 37], [255, 255, 255], [0, 0, 0]]
    expect colors_in(frame_name(7)) == [[68, 1, 84], [68, 1, 84], [0, 0, 0]]
  })
}

test "each color has its own camera's saturation and noise" with scenarios {
  scene = Scene {
    width: 4,
    labels: [1, 2, 3, 4],
    signal: [[1100, 2999, 3000, 1100]],
    reference: [[600, 999, 999, 1000]],
    reference_flat: List.filled(4, u16(900)),
    microscope: Microscope {
      frame_seconds: 1.0,
      min_reference: 50,
      signal: Camera { saturation: 3000, electrons_per_count: 2.0, read_noise: 10.0 },
      reference: Camera { saturation: 1000, electrons_per_count: 0.25, read_noise: 20.0 },
    },
  }

  with_recording(scene, () => {
    expect run_command("analyze fish out").exit_code == 0
    expect saved_points().map(point => point.pixels_saturated) == [0, 0, 1, 1]

    // The variances are 600 and 2,400, so the uncertainty is sqrt(600 + 2 * 2 * 2400) / 500.
    expect saved_text("traces.csv").lines()[1].starts_with("1,0,0,2,0.20199")
  })
}

test "every frame gets its own picture and point, whichever worker has it" with scenarios {
  colors = `"colors": {"low": 0, "high": 0.494140625},`  // That's a step for every two counts.
  settings = colors + `"rise": {"rest_frames": 9},`
  scene = film_row([1], 70, settings, twelve_bit, (_, frame) => (F64(1 + 2 * frame), 1024.0))
  with_recording(scene, () => {
    expect run_command("analyze fish out").exit_code == 0
    points = saved_points()
    for frame in 0..70 {
      expect entries_in(frame_name(frame)) == [[u8(3 + frame)]]
      expect points[frame].ratio is some(ratio) and ratio.is_near(F64(1 + 2 * frame) / 1024.0, 1e-6)
    }
  })
}

fn expect_true_traces(labels: [u16], truths: [List<Truth>], gain_per_frame: F64) {
  points = saved_points()
  expect points.size == truths.size * Set.of(labels).count(label => label != 0)
  left_out = fixtures.left_out(truths, labels)
  for point in points {
    var kept = List<Truth>(), faded = List<Truth>()
    for at, label in labels {
      if label != point.region { continue }
      if left_out[at] {
        faded.push(truths[point.frame][at])
      } else {
        kept.push(truths[point.frame][at])
      }
    }

    expect_true_point(point, kept, faded, (gain_per_frame * F64(point.frame)).exp())
  }
}

fn expect_true_point(point: PointRow, kept: [Truth], faded: [Truth], unfading: F64) {
  pixels = kept + faded
  expect point.pixels_used == kept.count(truth => truth is :usable(_, _))
  expect point.pixels_faded == faded.count(truth => truth is :usable(_, _))
  expect point.pixels_saturated == pixels.count(truth => truth is :saturated)
  expect point.pixels_too_dim == pixels.count(truth => truth is :too_dim)
  expect point.pixels_uncalibrated == pixels.count(truth => truth is :uncalibrated)
  var signals = 0.0, references = 0.0
  for truth in kept {
    :usable(signal, reference) = truth else continue
    signals += signal
    references += reference
  }

  expect (point.ratio is none) == (point.pixels_used == 0)
  if point.ratio is some(ratio) {
    expect ratio.is_near(unfading * signals / references, 1e-6 * ratio)
  }
}

// The scale runs from 0 to 4.
fn expect_true_picture(entries: [u8], pixels: [Truth], unfading: F64) {
  expect entries.size == pixels.size
  for at, entry in entries {
    match pixels[at] {
      :too_dim => expect entry == 0
      :saturated => expect entry == 1
      :uncalibrated => expect entry == 2
      :usable(signal, reference) => {
        step = min(unfading * signal / reference / 4.0 * 253.0, 252.0)
        expect entry >= 3 and (F64(entry) - 2.5).is_near(step, 0.501)
      }
    }
  }
}

// Without rates, frames are measured first and drawn later. These are too few to fit fading to.
test "each band of an uneven recording has its own pixels and calibration" with scenarios {
  set_time_limit(120s)
  (rates, gain_per_frame) = each(("", 0.0), (given_fading(0.4, 0.0), 0.2))
  (scene, truths) = fixtures.uneven(1, 211, 199, 5)
  with_recording(
    Scene { ..scene, more_settings: rates + `"colors": {"low": 0, "high": 4},` },
    () => {
      expect run_command("analyze fish out").exit_code == 0
      expect_true_traces(scene.labels, truths, gain_per_frame)
      for frame, pixels in truths {
        entries = entries_in(frame_name(frame)).flatten()
        expect_true_picture(entries, pixels, (gain_per_frame * F64(frame)).exp())
      }
    },
  )
}

test "each frame is drawn with its own correction for fading" with scenarios {
  with_recording(
    halving_pixel(10, 14, each("", halving_pixel_fading) + `"colors": {"low": 0, "high": 1},`),
    () => {
      expect run_command("analyze fish out").exit_code == 0
      for frame in 0..61 {
        thirds = if 10 <= frame <= 14 { 2 } else { 1 }
        expect entries_in(frame_name(frame)) == [[u8(3 + thirds * 253 / 3)]]
      }
    },
  )
}

test "the automatic color scale covers the corrected ratios" with scenarios {
  with_recording(
    halving_pixel(40, 44, each("", halving_pixel_fading, `"rise": {"rest_frames": 32},`)),
    () => {
      expect run_command("analyze fish out").exit_code == 0
      expect saved_text("legend.svg").contains(">0.666")
    },
  )
}

// A third is lost quickly.
fn settles(frame: F64) -> F64 { (2.0 + (-frame / 5.0).exp()) / 3.0 }

// Region 1 is silent. Either it's all dim, or its reference marker is mostly in one part of it.
test "a rise that's only pixels fading out comes with a warning" with scenarios {
  dim = List.filled(200, Glow { label: 1, signal: 500.0, reference: 72.0 })
  patchy = [70.0, 1000.0].flat_map(reference => {
    List.filled(200, Glow { label: 1, signal: 500.0, reference })
  })

  pixels = each(dim, patchy) + bright_cell(2) + bright_cell(3)
  with_recording(noisy_cells(pixels, (_, _) => 1.0, settles), () => {
    run = run_command("analyze fish out")
    [(1, 0, last)] = saved_rises() else panic("its ratio falls as it loses pixels")
    expect run.stderr == warning(
      "region 1's rise in frames 0 to {last} may only be a change in which pixels are usable"
    )
  })
}

fn drift_warning(region: Int) -> Text {
  warning("region {region} has no pixel that stays bright enough, so its ratio may drift")
}

const halving = given_fading(0.0, 0.00700148667232268)

// Films 100 frames with no noise, in which the reference halves. Each region's signal is up by a
// fifth for five frames from its onset, if it has one.
fn halving_cells(pixels: [Glow], onsets: [Int], more_settings: Str) -> Scene {
  film_row(pixels.map(pixel => pixel.label), 100, more_settings, (at, frame) => {
    glow = pixels[at]
    is_active = onsets.get(glow.label - 1) is some(onset) and onset <= frame < onset + 5
    (glow.signal * if is_active { 1.2 } else { 1.0 }, glow.reference * 0.5.pow(F64(frame) / 99.0))
  })
}

// Two bright pixels, and two of the rim that have a higher ratio and fade out of use.
fn rimmed_cell(label: u16, rim_reference: F64) -> List<Glow> {
  List.filled(2, Glow { label, signal: 10_000.0, reference: 20_000.0 })
    + List.filled(2, Glow { label, signal: 8000.0, reference: rim_reference })
}

test "a rim that fades out doesn't invent a rise" with scenarios {
  with_recording(halving_cells(rimmed_cell(1, 4800.0), [], halving), () => {
    expect run_command("analyze fish out")
      == CommandResult { stdout: summary("100 frames, 1 region, 0 rises", "given", "0.500") }
    table = saved_text("traces.csv")
    rows = table.lines()
    expect rows[0].ends_with(
      ",pixels_used,pixels_saturated,pixels_too_dim,pixels_uncalibrated,pixels_faded"
    )
    expect rows[1].ends_with(",2,0,0,0,2") and rows[100].ends_with(",2,0,2,0,0")
  })
}

test "a rim that fades out doesn't hide a rise" with scenarios {
  with_recording(halving_cells(rimmed_cell(1, 6400.0), [80], halving), () => {
    expect run_command("analyze fish out")
      == CommandResult { stdout: summary("100 frames, 1 region, 1 rise", "given", "0.500") }
    expect saved_rises() == [(1, 80, 84)]
  })
}

test "a rim that fades out has no part in the automatic color scale" with scenarios {
  more_settings = each("", halving, `"rise": {"rest_frames": 50},`)
  with_recording(halving_cells(rimmed_cell(1, 6400.0), [], more_settings), () => {
    source = if more_settings == halving { "given" } else { "fitted" }
    expect run_command("analyze fish out")
      == CommandResult { stdout: summary("100 frames, 1 region, 0 rises", source, "0.500") }

    // The scale ends at twice the bright pixels' ratio.
    expect saved_text("legend.svg").contains(">1</text>")
  })
}

test "rims that fade out don't mislead the fit of fading" with scenarios {
  pixels = rimmed_cell(1, 4800.0) + rimmed_cell(2, 5600.0) + rimmed_cell(3, 6400.0)
  with_recording(halving_cells(pixels, [10, 70, 80], ""), () => {
    expect run_command("analyze fish out")
      == CommandResult { stdout: summary("100 frames, 3 regions, 3 rises", "fitted", "0.500") }
    expect saved_rises() == [(1, 10, 14), (2, 70, 74), (3, 80, 84)]
  })
}

// Only each region's last two pixels respond. In the last ten frames, region 1's are too dim in
// five, region 2's in six, and region 3's in four before they saturate.
test "a pixel has faded only if it's too dim in over half of the last ten frames" with scenarios {
  onsets: List<List<Int>> = [[10], [10, 30], [10, 30, 50, 70]]
  endings = ["d.d.d.d.d.", "dddddd....", "ddddssssss"]
  settings = no_fading + each("", `"rise": {"rest_frames": 9},`)
  scene = film_row(List.filled_by(12, at => u16(1 + at / 4)), 100, settings, (at, frame) => {
    is_active = at % 4 >= 2 and onsets[at / 4].any(onset => onset <= frame < onset + 5)
    reference = match endings[at / 4].get(frame - 90) {
      some('d') if at % 4 >= 2 => 1000.0
      some('s') if at % 4 >= 2 => 32_600.0
      else => 10_000.0
    }

    (if is_active { 10_000.0 } else { 5000.0 }, reference)
  })

  with_recording(scene, () => {
    expect run_command("analyze fish out").stdout.starts_with("100 frames, 3 regions, 5 rises\n")
    expect saved_rises() == [(1, 10, 14), (3, 10, 14), (3, 30, 34), (3, 50, 54), (3, 70, 74)]
  })
}

test "a region whose pixels all fade keeps them, with a warning" with scenarios {
  pixels = List.filled(2, Glow { label: 1, signal: 3000.0, reference: 6400.0 })
  with_recording(halving_cells(pixels, [20], halving), () => {
    expect run_command("analyze fish out") == CommandResult {
      stdout: summary("100 frames, 1 region, 1 rise", "given", "0.500"),
      stderr: warning("region 1 has no usable pixels in 32 of 100 frames") + drift_warning(1),
    }

    expect saved_rises() == [(1, 20, 24)]
  })
}

type FrameCount = Int where 1 <= it <= 20

// Without rates, frames are measured first and drawn later. One at rest is too few to fit to.
test "a faded pixel is drawn, but is in no trace unless its region gets a warning" (
  seed: u32,
  frames: FrameCount,
  has_rates: Bool,
) with scenarios {
  (scene, truths) = fixtures.flickering(seed, frames)
  rates = if has_rates { no_fading } else { `"rise": {"rest_frames": 1},` }
  with_recording(
    Scene { ..scene, more_settings: rates + `"colors": {"low": 0, "high": 4},` },
    () => {
      run = run_command("analyze fish out")
      expect run.exit_code == 0
      expect_true_traces(scene.labels, truths, 0.0)
      expect_true_picture(entries_in(frame_name(0))[0], truths[0], 1.0)

      points = saved_points()
      for label in Set.of(scene.labels) {
        has_ratio = points.any(point => point.region == label and point.ratio is not none)
        expect run.stderr.contains(drift_warning(label))
          == (has_ratio and fixtures.keeps_faded(truths, scene.labels, label))
      }
    },
  )
}

test "the larva's true ratios and firing times come back through every fault" with scenarios {
  set_time_limit(120s)
  scenarios.run(main, autostart: false, () => {
    expect run_command("sample fish --width 64") == CommandResult {}
    run = run_command("analyze fish out")
    expect run.exit_code == 0 and run.stderr.contains("region 5 has saturated pixels in ")

    points = saved_points()
    expect points.size == larva.cells.size * larva.frame_count
    expect points.any(point => point.pixels_saturated > 0)
    var squares = 0.0
    for point in points {
      (some(ratio), some(uncertainty)) =
        (point.ratio, point.uncertainty) else panic("every point has a ratio")
      sigmas = (ratio - larva.cells[point.region - 1].ratio(point.frame)) / uncertainty
      expect sigmas.abs() < 5.0
      squares += sigmas * sigmas
    }

    // The errors are as large as the uncertainties say, and not much larger or smaller.
    expect (squares / F64(points.size)).sqrt().is_near(1.0, 0.2)

    found = saved_rises()
    for at, cell in larva.cells {
      expect found.filter(((region, _, _)) => region == at + 1).map(((_, first, _)) => first)
        == cell.onsets
    }
  })
}

// Region 1 is nine pixels of cell, which saturate if their signal doubles, and one of silent
// tissue.
fn saturating_scene(more_settings: Str, activity: fn(Int) -> F64) -> Scene {
  film_row(List.filled(10, u16(1)) + [2, 3], 100, more_settings, (at, frame) => {
    match at {
      0..=8 => (min(22_000.0 * activity(frame), 32_500.0), 22_000.0)
      9 => (8000.0, 8000.0)
      else => (20_000.0, 20_000.0)
    }
  })
}

test "a response that saturation splits in two comes with a warning" with scenarios {
  scene = saturating_scene("", frame => 1.0 + (-(F64(frame - 45) / 6.0).powi(2)).exp())
  with_recording(scene, () => {
    expect run_command("analyze fish out") == CommandResult {
      stdout: summary("100 frames, 3 regions, 2 rises", "fitted", "1.000"),
      stderr: saturation_warning(1, 11, 100),
    }
  })
}

test "a response that saturation hides comes with a warning, which counts kept frames"
    with scenarios {
  scene =
    saturating_scene(skip_frames([(48, 52)]), frame => if frame / 10 == 4 { 2.0 } else { 1.0 })
  with_recording(scene, () => {
    expect run_command("analyze fish out") == CommandResult {
      stdout: summary("100 frames (5 skipped), 3 regions, 0 rises", "fitted", "1.000"),
      stderr: saturation_warning(1, 8, 95),
    }
  })
}

test "a region is warned of just when its ratios differ in how many pixels saturated" (
  seed: u32,
  frames: FrameCount,
  skips_first: Bool,
) with scenarios {
  (scene, truths) = fixtures.flickering(seed, frames)
  skipped = if skips_first { frames / 2 } else { 0 }
  skips = if skipped > 0 { skip_frames([(0, skipped - 1)]) } else { "" }
  with_recording(Scene { ..scene, more_settings: no_fading + skips }, () => {
    run = run_command("analyze fish out")
    (kept, labels) = (truths[skipped..], Set.of(scene.labels).keys().sorted())
    left_out = fixtures.left_out(kept, scene.labels)
    warnings = labels.filter(label => label != 0).filter_map(label => {
      own = List.filled_by(scene.labels.size, at => at).filter(at => scene.labels[at] == label)
      with_ratio =
        kept.filter(frame => own.any(at => frame[at] is :usable(_, _) and not left_out[at]))
      counts = with_ratio.map(frame => own.count(at => frame[at] is :saturated))
      if Set.of(counts).size < 2 { return none }
      saturated = kept.count(frame => own.any(at => frame[at] is :saturated))
      some(saturation_warning(label, saturated, kept.size))
    })

    expect run.exit_code == 0
    expect run.stderr.lines().filter(line => line.contains("saturated")).map(line => "{line}\n")
      == warnings
  })
}

test "each failure has its exit code, and leaves no results" with scenarios {
  with_recording(small_scene(), () => {
    expect run_command("analyze fish").exit_code == 2
    expect run_command("analyze eel out") == CommandResult {
      exit_code: 1,
      stderr: "twocolor: eel/settings.json: no such file or folder\n",
    }

    write_file("fish/regions.tif", "none")
    expect run_command("analyze fish out") == CommandResult {
      exit_code: 1,
      stderr: "twocolor: fish/regions.tif: it isn't a TIFF file\n",
    }

    expect read_file("out/traces.csv") is none
  })
}

test "a folder that exists is never touched" with scenarios {
  with_recording(small_scene(), () => {
    write_file("out/traces.csv", "last week's")
    expect run_command("analyze fish out").exit_code == 3
    expect read_file("out/traces.csv") == "last week's"
    expect run_command("analyze fish fish").exit_code == 3
  })
}

test "whatever fails, the results are complete or absent" with scenarios {
  with_recording(small_scene(), () => check_all_or_nothing("analyze fish out"))
}

test "whatever fails, the averages and maps are complete or absent with the rest" with scenarios {
  scene = Scene {
    width: 1,
    labels: [1],
    signal: [[600], [700]],
    reference: [[1100], [1100]],
    more_settings: listing([stimulus("tap", "0.5", 1, 1)]),
  }

  with_recording(scene, () => check_all_or_nothing("analyze fish out"))
}

// Flushes after every picture, as if each were large.
fn with_early_flushes(steps: fn()) {
  scenarios.run(() => run_command_line(flush_bytes: 1), autostart: false, () => {
    for (name, bytes) in small_scene().files() { write_file("fish/{name}", bytes) }
    steps()
  })
}

test "whatever fails, results that are flushed early are complete or absent" with scenarios {
  with_early_flushes(() => check_all_or_nothing("analyze fish out"))
}

// Only an early flush gives this message, so this also shows that the test above starts one.
test "a write that any early flush finds lost fails the command" with scenarios {
  flush = each(1..=8)
  with_early_flushes(() => {
    fault = "error(FileControl.sync_filesystem, {flush}, failed(other))"
    expect simulate(replay: fault, () => run_command("analyze fish out")) == CommandResult {
      exit_code: 3,
      stderr: "twocolor: couldn't save: the disk failed to write it\n",
    }

    expect read_file("out/traces.csv") is none
  })
}

test "two runs into one folder don't mix their results" with scenarios {
  with_recording(small_scene(), () => {
    for (name, bytes) in Scene { ..small_scene(), labels: [1, 2, 0] }.files() {
      write_file("other/{name}", bytes)
    }

    check_concurrent("analyze fish out", "analyze other out", busy: ["busy"])
  })
}
