// The frames that the settings skip, and those that are kept. Each keeps its number.
import json { Json }
import ./series { Series }

type Frame = Int where it >= 0, "can't be negative"

// Both ends are included.
pub data Skip is Json { first: Frame, last: Frame } where first <= last, "can't run backward"

pub type KeptFrames {
  pub readonly all: List<Size>,    // In order.
  pub readonly flags: List<Bool>,  // For each frame of the recording.
}

pub fn KeptFrames.new(frame_count: Size, skips: [Skip] = []) -> KeptFrames {
  require skips.all(skip => skip.last < frame_count)

  var flags = List.filled(frame_count, true)
  for skip in skips { flags[skip.first..skip.last + 1].fill(false) }
  all = List.filled_by(frame_count, frame => Size(frame)).filter(frame => flags[frame])
  KeptFrames { all, flags }
}

// This includes the skipped frames.
pub fn KeptFrames.frame_count(self) -> Size { @flags.size }

pub fn KeptFrames.skipped_count(self) -> Size { @flags.size - @all.size }

pub fn KeptFrames.has(self, frame: Int) -> Bool { @flags.get(frame) == true }

pub fn KeptFrames.has_all(self, start: Size, end: Size) -> Bool {
  not @flags[start..end].has(false)
}

// The kept frames that come before this one.
pub fn KeptFrames.before(self, end: Size) -> [Size] {
  @all[..@all.partition_point(frame => frame < end)]
}

// Numbers a trace's frames by their places in `all`, so that skipped ones leave no gaps in it.
pub fn KeptFrames.close_gaps(self, take trace: Series) -> Series {
  if @skipped_count() == 0 { return trace }
  Series { frames, ratios, uncertainties } = take trace
  var place: Size = 0
  places = frames.map(frame => {
    while @all[place] != frame { place += 1 }
    place
  })

  Series { frames: places, ratios, uncertainties }
}
