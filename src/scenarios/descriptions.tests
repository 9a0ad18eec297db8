// Stacks that have OME's or ImageJ's description.
import server/scenarios { CommandResult, run_command, write_file }
import /src/fixtures { Scene, film_row, no_fading }
import /src/main { with_recording }
import ./results { summary }
import ./scenes { follows }

// Analyzes 20 time points, with a response in 8 to 12. Each has a page for each of the `levels`.
fn analyze_ome(description: Str, levels: [F64]) -> CommandResult {
  scene = film_row([1, 1], 20 * levels.size, no_fading, (_, page) => {
    time = page / levels.size
    (levels[page % levels.size] * if 8 <= time <= 12 { 1.2 } else { 1.0 }, 20_000.0)
  })

  var run = CommandResult {}
  with_recording(scene, () => {
    write_file("fish/signal.tif", fixtures.described(fixtures.stack(2, scene.signal), description))
    write_file(
      "fish/reference.tif",
      fixtures.described(fixtures.stack(2, scene.reference), description),
    )
    run = run_command("analyze fish out")
  })

  run
}

test "an OME-TIFF with two planes or two colors is refused" with scenarios {
  (colors, planes) = each((1, 2), (2, 1))
  expect analyze_ome(fixtures.ome_description(colors, planes, 20), [10_000.0, 15_000.0])
    == CommandResult {
      exit_code: 1,
      stderr: "twocolor: fish/signal.tif: it's a hyperstack, and has to be split into single colors and planes\n",
    }
}

test "an OME-TIFF whose other color is in another file is read" with scenarios {
  expect analyze_ome(fixtures.ome_description(2, 1, 20), [10_000.0])
    == CommandResult { stdout: summary("20 frames, 1 region, 1 rise", "given", "1.000") }
}

// Saves both colors in ImageJ's large layout.
fn analyze_imagej(scene: Scene, descriptions: [Str]) -> CommandResult {
  var run = CommandResult {}
  with_recording(scene, () => {
    for (color, pages) in [("signal", scene.signal), ("reference", scene.reference)] {
      var file = fixtures.large_stack(scene.width, pages)
      for description in descriptions { file = fixtures.described(file, description) }
      write_file("fish/{color}.tif", file)
    }

    run = run_command("analyze fish out")
  })

  run
}

test "an ImageJ hyperstack whose description has no last newline is refused" with scenarios {
  scene = film_row(
    [1, 1],
    60,
    "",
    (_, page) => (if page % 10 < 7 { 10_000.0 } else { 15_000.0 }, 20_000.0),
  )
  description = "ImageJ=\nhyperstack=true\nimages=60\nchannels=1\nslices=10\nframes=6"
  expect analyze_imagej(scene, [description]) == CommandResult {
    exit_code: 1,
    stderr: "twocolor: fish/signal.tif: it's a hyperstack, and has to be split into single colors and planes\n",
  }
}

test "a large ImageJ stack with a second description has all of its frames" with scenarios {
  scene = film_row([1, 2, 3], 60, "", (at, frame) => {
    (if at == 1 and follows([20], frame) { 13_000.0 } else { 10_000.0 }, 20_000.0)
  })

  expect analyze_imagej(scene, ["ImageJ=1.54f\nimages=60", `{"shape": [60, 1, 3]}`])
    == CommandResult { stdout: summary("60 frames, 3 regions, 1 rise", "fitted", "1.000") }
}
