// The stimuli that a fish was given, and the frames that make up their trials.
import json { Json }
import ./rises { FrameCount }
import ./skipping { KeptFrames }

const name_characters = ascii_set("abcdefghijklmnopqrstuvwxyz0123456789-_")

// A name is safe to use as a file's, and as a cell of a table.
pub type Name = Text
  where 1 <= it.size <= 32 and it.bytes.all(byte => name_characters.has(byte)),
    "must be 1 to 32 lowercase letters, digits, - or _"

type Time = F64 where it >= 0.0, "can't be negative"
type Times = List<Time> where it.size > 0, "needs at least one time"
pub type MapLimit = F64 where it > 0.0, "must be positive"

pub data Stimulus is Json {
  name: Name,
  seconds: Times,
  before_frames: FrameCount,
  after_frames: FrameCount,
  map_limit: MapLimit = 0.5,
}

// No recording reaches this frame. Beyond it, any two times that differ are over a frame apart.
const far_frame = 1 << 53

// The first frame at or after a time, to the microsecond, or else `far_frame`.
fn onset_of(time: F64, frame_seconds: F64) -> Size {
  far_frame.partition_point(frame => (F64(frame) * frame_seconds).round_to(6) < time.round_to(6))
}

// Returns two of its times that have the same onset, if it has any.
pub fn Stimulus.clash(self, frame_seconds: F64) -> (F64, F64)? {
  times = @seconds.sorted_by(time => time)
  onsets = times.map(time => onset_of(time, frame_seconds))
  for at in 1..times.size {
    if times[at - 1] == times[at] or (onsets[at - 1] == onsets[at] and onsets[at] < far_frame) {
      return (times[at - 1], times[at])
    }
  }

  none
}

// Those of a stimulus's trials that fit in the kept frames of a recording.
pub type Trials {
  pub readonly stimulus: Stimulus,
  pub readonly onsets: List<Size>,
  pub readonly interrupted: Size,  // How many more are in it, but have a skipped frame.
}
  claim @onsets.is_sorted()

pub fn Trials.new(stimulus: Stimulus, frame_seconds: F64, kept: KeptFrames) -> Trials {
  claim identical(result.stimulus, stimulus)

  // Each time has one trial if all of its frames are in the recording and kept, and otherwise none.
  claim is_permutation(
    result.onsets,
    stimulus.seconds
      .map(time => onset_of(time, frame_seconds))
      .filter(onset => stimulus.is_whole_at(onset, kept)),
  )

  claim every frame: Int {
    if result.include(frame) { kept.has(frame) }
  }

  (before, after) = (stimulus.before_frames, stimulus.after_frames)
  listed = stimulus.seconds.map(time => onset_of(time, frame_seconds))
  var onsets = List<Size>(), interrupted: Size = 0
  for done, onset in listed {
    invariant onsets == listed[..done].filter(earlier => stimulus.is_whole_at(earlier, kept))

    if not (before <= onset <= kept.frame_count() - after) { continue }
    if kept.has_all(onset - before, onset + after) { onsets.push(onset) } else { interrupted += 1 }
  }

  Trials { stimulus, onsets: onsets.sorted(), interrupted }
}

spec fn Stimulus.is_whole_at(self, onset: Int, kept: KeptFrames) -> Bool {
  onset - @before_frames >= 0
    and onset + @after_frames - 1 < kept.frame_count()
    and every frame in onset - @before_frames..onset + @after_frames { kept.flags[frame] }
}

// How many reach outside the recording.
pub fn Trials.outside(self) -> Size { @stimulus.seconds.size - @onsets.size - @interrupted }

// How many trials have a frame before their onsets, and how many have it after.
pub data Uses { before: Size, after: Size }

pub fn Uses.is_used(self) -> Bool { @before > 0 or @after > 0 }

// Whether a frame is in any of the trials.
pub spec fn Trials.include(self, frame: Int) -> Bool {
  any onset in @onsets {
    onset - @stimulus.before_frames <= frame < onset + @stimulus.after_frames
  }
}

pub fn Trials.uses_of(self, frame: Size) -> Uses {
  claim result.before == @onsets.count(onset => onset - @stimulus.before_frames <= frame < onset)
  claim result.after == @onsets.count(onset => onset <= frame < onset + @stimulus.after_frames)
  claim result.is_used() == @include(frame)

  ended = @onsets.partition_point(onset => frame - onset >= @stimulus.after_frames)
  reached = @onsets.partition_point(onset => onset <= frame)
  begun = @onsets.partition_point(onset => onset - frame <= @stimulus.before_frames)
  Uses { before: begun - reached, after: reached - ended }
}
