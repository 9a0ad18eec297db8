// The frames that the settings skip, and those that are kept. Each keeps its number.
import json { Json }

type Frame = Int where it >= 0, "can't be negative"

// Both ends are included.
pub data Skip is Json { first: Frame, last: Frame } where first <= last, "can't run backward"

pub type KeptFrames {
  pub readonly all: List<Size>,    // In order.
  pub readonly flags: List<Bool>,  // For each frame of the recording.
}
  claim @all.map(frame => Int(frame)) == range_list(0, @flags.size).filter(frame => @flags[frame])

pub fn KeptFrames.new(frame_count: Size, skips: [Skip] = []) -> KeptFrames {
  require skips.all(skip => skip.last < frame_count)

  // A frame of the recording is kept exactly when it's in none of the spans.
  claim result.frame_count() == frame_count and every frame in 0..frame_count {
    result.has(frame) == not any skip in skips { skip.first <= frame <= skip.last }
  }

  var flags = List.filled(frame_count, true)
  for skip in skips { flags[skip.first..skip.last + 1].fill(false) }
  KeptFrames.of(flags)
}

fn KeptFrames.of(take flags: List<Bool>) -> KeptFrames {
  claim result.flags == old flags

  var all = List<Size>()
  for frame in 0..flags.size {
    invariant all.map(found => Int(found)) == range_list(0, frame).filter(found => flags[found])

    if flags[frame] { all.push(frame) }
  }

  KeptFrames { all, flags }
}

// This includes the skipped frames.
pub fn KeptFrames.frame_count(self) -> Size { @flags.size }

pub fn KeptFrames.skipped_count(self) -> Size { @flags.size - @all.size }

pub fn KeptFrames.has(self, frame: Int) -> Bool { @flags.get(frame) == true }

pub fn KeptFrames.has_all(self, start: Size, end: Size) -> Bool {
  require start <= end <= @flags.size

  claim result == every frame in start..end { @has(frame) }

  not @flags[start..end].has(false)
}

// The kept frames among start..end.
pub fn KeptFrames.between(self, start: Size, end: Size) -> [Size] {
  @all[@all.partition_point(frame => frame < start)..@all.partition_point(frame => frame < end)]
}
