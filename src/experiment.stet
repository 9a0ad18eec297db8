// What a recording's settings.json says about the microscope and the analysis.
//
// The ranges are far wider than any real instrument's. They keep every usable pixel's numbers
// finite in single precision.
import json { Json }
import ./color_scale { Scale }
import ./problem { Problem }
import ./rises
import ./skipping { KeptFrames, Skip }
import ./stimuli { Stimulus, Trials }

pub type Positive = F64 where 1e-6 <= it <= 1e6, "must be from 0.000001 to 1000000"
pub type Leakage = F32 where it == 0.0 or 1e-6 <= it <= 10.0, "must be 0, or from 0.000001 to 10"
pub type Brightness = F32 where 1.0 <= it <= 65_535.0, "must be from 1 to 65535"
pub type Saturation = u16 where it >= 1

// The first two have no defaults, since a wrong guess would quietly spoil the results. A 12-bit
// camera's files are 16-bit, for instance, and would seem never to saturate.
pub data ChannelSettings is Json {
  saturation: Saturation,
  electrons_per_count: Positive,
  leakage: Leakage = 0.0,
  read_noise: Positive? = none,
}

// A marker's brightness after t seconds is exp(-rate * t) of what it was.
pub type Rate = F64 where 0.0 <= it <= 1e6, "must be from 0 to 1000000"
pub data FadingRates is Json { signal_per_second: Rate, reference_per_second: Rate }

pub data Settings is Json {
  frame_seconds: Positive,
  min_reference: Brightness,
  signal: ChannelSettings,
  reference: ChannelSettings,
  flats_are_raw: Bool = true,
  fading: FadingRates? = none,
  colors: Scale? = none,
  rise: rises.Rule = rises.Rule {},
  stimuli: List<Stimulus>? = none,
  skip_frames: List<Skip>? = none,
} where signal.leakage * reference.leakage <= 0.9, "the colors leak too much to be told apart"

pub const file_name = "settings.json"

pub fn parse(text: [u8]) -> Settings {
  settings = json.decode_strict<Settings>(text, accepts_non_finite: false) catch e {
    fail bad_setting("{e}")
  }

  check_stimuli(settings.stimuli else [], settings.frame_seconds)
  settings
}

fn bad_setting(reason: Str) -> Problem { Problem { file: file_name, reason } }

fn check_stimuli(all: [Stimulus], frame_seconds: F64) {
  var names = Set<Text>()
  for stimulus in all {
    if names.has(stimulus.name) { fail bad_setting("two stimuli are named {stimulus.name}") }
    names.add(stimulus.name)
    if stimulus.clash(frame_seconds) is some((first, second)) {
      fail bad_setting("{stimulus.name}: the times {first} and {second} have the same onset")
    }
  }
}

// When a frame was taken, counting from the first, which is frame 0.
pub fn Settings.seconds_at(self, frame: Int) -> F64 { F64(frame) * @frame_seconds }

pub fn Settings.kept_frames(self, frame_count: Size) -> KeptFrames {
  // Just the frames that the settings name are skipped, and never all of them.
  claim if succeeds {
    result.frame_count() == frame_count and result.all.size > 0 and every frame in 0..frame_count {
      result.has(frame)
        == not any skip in (@skip_frames else []) { skip.first <= frame <= skip.last }
    }
  }

  skips = @skip_frames else []
  if skips.first_where(skip => skip.last >= frame_count) is some(skip) {
    fail bad_setting("skip_frames: there's no frame {skip.last}, as the last is {frame_count - 1}")
  }

  kept = KeptFrames.new(frame_count, skips)
  if kept.all.is_empty() { fail bad_setting("skip_frames: every frame is skipped") }
  kept
}

// Each stimulus's trials, in the order that they're listed.
pub fn Settings.trials(self, kept: KeptFrames) -> List<Trials> {
  (@stimuli else []).map(stimulus => Trials.new(stimulus, @frame_seconds, kept))
}

// How many of a recording's first frames its fading is fitted to.
pub fn Settings.fitted_stretch(self, frame_count: Size) -> Size {
  min(@rise.rest_frames else frame_count, frame_count)
}
