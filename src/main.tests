// These tests run the real main on a simulated machine. They cover the command as a whole: two
// recordings from end to end, its failures and its saving. scenarios/ has a file for each other
// subject.
import server/scenarios {
  CommandResult, check_all_or_nothing, check_concurrent, read_file, read_file_bytes, run_command,
  write_file,
}
import ./fixtures { Scene, film_row }
import ./larva
import ./scenarios/results {
  frame_name, saturation_warning, saved_points, saved_rises, saved_text, warning,
}
import ./scenarios/scenes { listing, small_scene, stimulus }
import ./trace_tables

// Runs `steps` on a machine that has the scene in the folder fish/.
pub fn with_recording(scene: Scene, steps: fn()) {
  scenarios.run(main, autostart: false, () => {
    for (name, bytes) in scene.files() { write_file("fish/{name}", bytes) }
    steps()
  })
}

test "a small recording, worked by hand" with scenarios {
  with_recording(small_scene(), () => {
    expect run_command("analyze fish out") == CommandResult {
      stdout: "8 frames, 2 regions, 1 rise\n",
      stderr: warning("region 4 has no usable pixels in 1 of 8 frames")
        + saturation_warning(4, 2, 8)
        + warning("region 9 has no usable pixels at rest, so it wasn't searched for rises")
        + warning("fading wasn't allowed for: there's too little rest to fit it, so set its rates"),
    }

    table = saved_text("traces.csv")
    rows = table.lines()
    expect rows.size == 17
    expect rows[1] == "4,0,0,0.25,0.01243441,0,2,0,0,0,0"
    expect rows[4] == "4,3,1.5,0.5,0.02715125,1,1,1,0,0,0"
    expect rows[5] == "4,4,2,,,,0,2,0,0,0"
    expect rows[16] == "9,7,3.5,,,,0,0,1,0,0"
    expect read_file("out/rises.csv") == trace_tables.rises_header + "4,2,5,1,1,2.5,0.25,0.5,1,1\n"
  })
}

test "the larva's true ratios and firing times come back through every fault" with scenarios {
  set_time_limit(120s)
  scenarios.run(main, autostart: false, () => {
    expect run_command("sample fish --width 64") == CommandResult {}
    run = run_command("analyze fish out")
    expect run.exit_code == 0 and run.stderr.contains("region 5 has saturated pixels in ")

    points = saved_points()
    expect points.size == larva.cells.size * larva.frame_count
    expect points.any(point => point.pixels_saturated > 0)
    var squares = 0.0
    for point in points {
      (some(ratio), some(uncertainty)) =
        (point.ratio, point.uncertainty) else panic("every point has a ratio")
      sigmas = (ratio - larva.cells[point.region - 1].ratio(point.frame)) / uncertainty
      expect sigmas.abs() < 5.0
      squares += sigmas * sigmas
    }

    // The errors are as large as the uncertainties say, and not much larger or smaller.
    expect (squares / F64(points.size)).sqrt().is_near(1.0, 0.2)

    found = saved_rises()
    for at, cell in larva.cells {
      expect found.filter(((region, _, _)) => region == at + 1).map(((_, first, _)) => first)
        == cell.onsets
    }
  })
}

test "each failure has its exit code, and leaves no results" with scenarios {
  with_recording(small_scene(), () => {
    expect run_command("analyze fish").exit_code == 2
    expect run_command("analyze eel out") == CommandResult {
      exit_code: 1,
      stderr: "twocolor: eel/settings.json: no such file or folder\n",
    }

    write_file("fish/regions.tif", "none")
    expect run_command("analyze fish out") == CommandResult {
      exit_code: 1,
      stderr: "twocolor: fish/regions.tif: it isn't a TIFF file\n",
    }

    expect read_file("out/traces.csv") is none
  })
}

test "a folder that exists is never touched" with scenarios {
  with_recording(small_scene(), () => {
    write_file("out/traces.csv", "last week's")
    expect run_command("analyze fish out").exit_code == 3
    expect read_file("out/traces.csv") == "last week's"
    expect run_command("analyze fish fish").exit_code == 3
  })
}

test "nine frames are too few to fit fading to, and a second run leaves their results alone"
    with scenarios {
  scene = film_row([1, 1, 2, 2, 3, 3], 9, (at, frame) => {
    (if at < 2 and 3 <= frame <= 5 { 13_000.0 } else { 10_000.0 }, 20_000.0)
  })

  names = ["traces.csv", "rises.csv", "legend.svg", "summary.txt"].map(name => copy name)
    + List.filled_by(9, frame => frame_name(frame))
  with_recording(scene, () => {
    first = run_command("analyze fish out")
    expect first.exit_code == 0 and first.stdout == "9 frames, 3 regions, 1 rise\n"
    expect first.stderr.contains("fading wasn't allowed for")
    saved = names.map(name => read_file_bytes("out/{name}"))

    second = run_command("analyze fish out")
    expect second.exit_code == 3
      and second.stdout == ""
      and second.stderr.contains("already exists")
    expect names.map(name => read_file_bytes("out/{name}")) == saved
  })
}

test "whatever fails, the results are complete or absent" with scenarios {
  with_recording(small_scene(), () => check_all_or_nothing("analyze fish out"))
}

test "whatever fails, the averages and maps are complete or absent with the rest" with scenarios {
  scene = Scene {
    width: 1,
    labels: [1],
    signal: [[600], [700]],
    reference: [[1100], [1100]],
    more_settings: listing([stimulus("tap", "0.5", 1, 1)]),
  }

  with_recording(scene, () => check_all_or_nothing("analyze fish out"))
}

// Flushes after every picture, as if each were large.
fn with_early_flushes(steps: fn()) {
  scenarios.run(() => run_command_line(flush_bytes: 1), autostart: false, () => {
    for (name, bytes) in small_scene().files() { write_file("fish/{name}", bytes) }
    steps()
  })
}

test "whatever fails, results that are flushed early are complete or absent" with scenarios {
  with_early_flushes(() => check_all_or_nothing("analyze fish out"))
}

// Only an early flush gives this message, so this also shows that the test above starts one.
test "a write that any early flush finds lost fails the command" with scenarios {
  flush = each(1..=8)
  with_early_flushes(() => {
    fault = "error(FileControl.sync_filesystem, {flush}, failed(other))"
    expect simulate(replay: fault, () => run_command("analyze fish out")) == CommandResult {
      exit_code: 3,
      stderr: "twocolor: couldn't save: the disk failed to write it\n",
    }

    expect read_file("out/traces.csv") is none
  })
}

test "two runs into one folder don't mix their results" with scenarios {
  with_recording(small_scene(), () => {
    for (name, bytes) in Scene { ..small_scene(), labels: [1, 2, 0] }.files() {
      write_file("other/{name}", bytes)
    }

    check_concurrent("analyze fish out", "analyze other out", busy: ["busy"])
  })
}
