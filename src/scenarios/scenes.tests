// Scenes and settings that the tests of several subjects share.
import /src/fixtures { Scene, film_row, given_fading, no_fading, twelve_bit }

// Whether a frame is one of the four that start at any onset.
pub fn follows(onsets: [Int], frame: Int) -> Bool {
  onsets.any(onset => onset <= frame < onset + 4)
}

// One pixel whose reference halves in 60 frames, and whose signal doubles in the active ones.
pub fn halving_pixel(first_active: Int, last_active: Int, more_settings: Str) -> Scene {
  film_row([1], 61, more_settings, twelve_bit, (_, frame) => {
    signal = if first_active <= frame <= last_active { 2000.0 } else { 1000.0 }
    (signal, 3000.0 * 0.5.pow(F64(frame) / 60.0))
  })
}

// Its true rates.
pub const halving_pixel_fading = given_fading(0.0, 0.0231049)

// The markers' counts in one pixel, before any fading.
pub data Glow { label: u16, signal: F64, reference: F64 }

pub fn bright_cell(label: u16) -> List<Glow> {
  List.filled(8, Glow { label, signal: 3000.0, reference: 3000.0 })
}

// Films 100 frames. `signal` gets a region and a frame, and both return a share of the glow.
pub fn noisy_cells(
  pixels: [Glow],
  signal: fn(Int, F64) -> F64,
  reference: fn(F64) -> F64,
) -> Scene {
  film_row(pixels.map(pixel => pixel.label), 100, "", twelve_bit, is_noisy: true, (at, frame) => {
    glow = pixels[at]
    (glow.signal * signal(glow.label, F64(frame)), glow.reference * reference(F64(frame)))
  })
}

// One stimulus, for `listing`.
pub fn stimulus(name: Str, seconds: Str, before: Int = 4, after: Int = 4) -> Text {
  "\{\"name\": \"{name}\", \"seconds\": [{seconds}], \"before_frames\": {before}, \"after_frames\": {after}}"
}

pub fn listing(stimuli: [Text]) -> Text { "\"stimuli\": [{stimuli.join(", ")}]," }

pub const flashes = [10, 30, 50, 70, 90]
pub const five_flashes = no_fading + listing([stimulus("flash", "10, 30, 50, 70, 90")])

// Three pixels in a row. The first two are a cell that doubles in frames 2 to 5, where first one
// and then both of them saturate. The third is a region whose reference is always too dim.
pub fn small_scene() -> Scene {
  Scene {
    width: 3,
    labels: [4, 4, 9],
    signal: [
      [356, 356, 356],
      [356, 356, 356],
      [612, 612, 999],
      [612, 4095, 999],
      [4095, 4095, 999],
      [612, 612, 999],
      [356, 356, 356],
      [356, 356, 356],
    ],
    reference: List.filled(8, [1124, 1124, 149]),
  }
}

// The length of a generated recording.
pub type FrameCount = Int where 1 <= it <= 20
