// The stretch of a recording that fading is fitted to. A fit numbers its frames in three ways, and
// each has its own name:
//
// - A `frame` counts from the start of the recording, as it does everywhere else.
// - `elapsed` counts frames from the start of the stretch, skipped or not. Fading depends on this.
// - A `place` counts just the stretch's kept frames, so that skipped ones aren't taken for gaps or
//   for activity. Bins and rest are counted in places.
//
// With frames 0 to 9 dark and frame 11 skipped, frame 12 has 2 elapsed, and is in place 1.
import ./series { Series }
import ./skipping { KeptFrames }

pub type Stretch {
  start: Size,
  pub readonly length: Size,            // This includes the skipped frames.
  pub readonly horizon: Size,           // The frames from its start to the end of the recording.
  pub readonly elapsed_at: List<Size>,  // For each place.
}

// Frames start..end of a recording.
pub fn Stretch.new(start: Size, end: Size, kept: KeptFrames) -> Stretch {
  Stretch {
    start,
    length: end - start,
    horizon: kept.frame_count() - start,
    elapsed_at: kept.between(start, end).map(frame => Size(frame - start)),
  }
}

pub fn Stretch.place_count(self) -> Size { @elapsed_at.size }

// The trace's samples all have to be from the stretch's kept frames.
pub fn Stretch.place(self, take trace: Series) -> PlacedTrace {
  Series { frames, ratios, uncertainties } = take trace
  PlacedTrace { places: @places_of(frames), ratios, uncertainties }
}

fn Stretch.places_of(self, take frames: List<Size>) -> List<Size> {
  if @place_count() == @length {
    return if @start == 0 { frames } else { frames.map(frame => Size(frame - @start)) }
  }

  var place: Size = 0
  frames.map(frame => {
    while @elapsed_at[place] != frame - @start { place += 1 }
    place
  })
}

// Like a Series, but its samples are numbered by their places.
pub data PlacedTrace { places: List<Size>, ratios: List<F64>, uncertainties: List<F64> }
  where ratios.size == places.size, uncertainties.size == places.size

pub fn PlacedTrace.size(self) -> Size { @places.size }

// Moves the samples from `start` on that have a 1 in `flags`, so that they follow the first `kept`.
// Returns how many that makes. Every sample is stored, since a branch would be hard to predict.
pub fn PlacedTrace.move_up(edit self, kept: Size, start: Size, flags: [Int]) -> Size {
  require kept <= start, start + flags.size <= @places.size

  var to = kept
  for at, flag in flags {
    @places[to] = @places[start + at]
    @ratios[to] = @ratios[start + at]
    @uncertainties[to] = @uncertainties[start + at]
    to += flag
  }

  to
}

pub fn PlacedTrace.first_samples(take self, count: Size) -> PlacedTrace {
  PlacedTrace { places, ratios, uncertainties } = take self
  PlacedTrace {
    places: cut(places, count),
    ratios: cut(ratios, count),
    uncertainties: cut(uncertainties, count),
  }
}

fn cut<T>(take items: List<T>, count: Size) -> List<T> {
  items.truncate(count)
  items
}
