// Each frame's picture and points, and the color scale.
import server/scenarios { run_command }
import /src/fixtures { Camera, Microscope, Scene, film_row, given_fading, twelve_bit }
import /src/main { with_recording }
import ./results { colors_in, entries_in, frame_name, saved_points, saved_text }
import ./scenes { halving_pixel, halving_pixel_fading, small_scene }
import ./truths { expect_true_picture, expect_true_traces }

test "a frame shows ratios in color, saturation in white and dimness in black" with scenarios {
  scene = Scene { ..small_scene(), more_settings: `"colors": {"low": 0.25, "high": 0.5},` }
  with_recording(scene, () => {
    expect run_command("analyze fish out").exit_code == 0
    expect colors_in(frame_name(3)) == [[253, 231, 37], [255, 255, 255], [0, 0, 0]]
    expect colors_in(frame_name(7)) == [[68, 1, 84], [68, 1, 84], [0, 0, 0]]
  })
}

test "each color has its own camera's saturation and noise" with scenarios {
  scene = Scene {
    width: 4,
    labels: [1, 2, 3, 4],
    signal: [[1100, 2999, 3000, 1100]],
    reference: [[600, 999, 999, 1000]],
    reference_flat: List.filled(4, u16(900)),
    microscope: Microscope {
      frame_seconds: 1.0,
      min_reference: 50,
      signal: Camera { saturation: 3000, electrons_per_count: 2.0, read_noise: 10.0 },
      reference: Camera { saturation: 1000, electrons_per_count: 0.25, read_noise: 20.0 },
    },
  }

  with_recording(scene, () => {
    expect run_command("analyze fish out").exit_code == 0
    expect saved_points().map(point => point.pixels_saturated) == [0, 0, 1, 1]

    // The variances are 600 and 2,400, so the uncertainty is sqrt(600 + 2 * 2 * 2400) / 500.
    expect saved_text("traces.csv").lines()[1].starts_with("1,0,0,2,0.20199")
  })
}

test "every frame gets its own picture and point, whichever worker has it" with scenarios {
  colors = `"colors": {"low": 0, "high": 0.494140625},`  // That's a step for every two counts.
  settings = colors + `"rise": {"rest_frames": 9},`
  scene = film_row([1], 70, settings, twelve_bit, (_, frame) => (F64(1 + 2 * frame), 1024.0))
  with_recording(scene, () => {
    expect run_command("analyze fish out").exit_code == 0
    points = saved_points()
    for frame in 0..70 {
      expect entries_in(frame_name(frame)) == [[u8(3 + frame)]]
      expect points[frame].ratio is some(ratio) and ratio.is_near(F64(1 + 2 * frame) / 1024.0, 1e-6)
    }
  })
}

// Without rates, frames are measured first and drawn later. These are too few to fit fading to.
test "each band of an uneven recording has its own pixels and calibration" with scenarios {
  set_time_limit(120s)
  (rates, gain_per_frame) = each(("", 0.0), (given_fading(0.4, 0.0), 0.2))
  (scene, truths) = fixtures.uneven(1, 211, 199, 5)
  with_recording(
    Scene { ..scene, more_settings: rates + `"colors": {"low": 0, "high": 4},` },
    () => {
      expect run_command("analyze fish out").exit_code == 0
      expect_true_traces(scene.labels, truths, gain_per_frame)
      for frame, pixels in truths {
        entries = entries_in(frame_name(frame)).flatten()
        expect_true_picture(entries, pixels, (gain_per_frame * F64(frame)).exp())
      }
    },
  )
}

test "each frame is drawn with its own correction for fading" with scenarios {
  with_recording(
    halving_pixel(10, 14, each("", halving_pixel_fading) + `"colors": {"low": 0, "high": 1},`),
    () => {
      expect run_command("analyze fish out").exit_code == 0
      for frame in 0..61 {
        thirds = if 10 <= frame <= 14 { 2 } else { 1 }
        expect entries_in(frame_name(frame)) == [[u8(3 + thirds * 253 / 3)]]
      }
    },
  )
}

test "the automatic color scale covers the corrected ratios" with scenarios {
  with_recording(
    halving_pixel(40, 44, each("", halving_pixel_fading, `"rise": {"rest_frames": 32},`)),
    () => {
      expect run_command("analyze fish out").exit_code == 0
      expect saved_text("legend.svg").contains(">0.666")
    },
  )
}
