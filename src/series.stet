// A region's ratios in the frames in which it was measured. Each field has a list of its own, so
// that loops over them vectorize.

pub data Sample { frame: Size, ratio: F64, uncertainty: F64 }

pub data Series { frames: List<Size> = [], ratios: List<F64> = [], uncertainties: List<F64> = [] }
  where ratios.size == frames.size, uncertainties.size == frames.size

pub fn Series.of(samples: [Sample]) -> Series {
  Series {
    frames: samples.map(sample => sample.frame),
    ratios: samples.map(sample => sample.ratio),
    uncertainties: samples.map(sample => sample.uncertainty),
  }
}

pub fn Series.size(self) -> Size { @frames.size }

// Each frame is at least one after the last.
pub spec fn Series.is_in_order(self) -> Bool {
  every early in 0..@frames.size {
    every late in early..@frames.size { @frames[late] - @frames[early] >= late - early }
  }
}

pub inline fn Series.at(self, at: Size) -> Sample {
  Sample { frame: @frames[at], ratio: @ratios[at], uncertainty: @uncertainties[at] }
}

pub fn Series.samples(self) -> List<Sample> { List.filled_by(@size(), at => @at(at)) }

pub fn Series.filter(self, keep: fn(Sample) -> Bool) -> Series {
  Series.of(@samples().filter(keep))
}

// Appends samples start..end of `other`.
pub fn Series.extend(edit self, other: Series, start: Size, end: Size) {
  Series { frames, ratios, uncertainties } = replace(edit self, Series {})
  self = Series {
    frames: joined(frames, other.frames[start..end]),
    ratios: joined(ratios, other.ratios[start..end]),
    uncertainties: joined(uncertainties, other.uncertainties[start..end]),
  }
}

fn joined<T: Copy>(take items: List<T>, more: [T]) -> List<T> {
  items.extend(more)
  items
}
