// A region's ratios in the frames in which it was measured. Each field has a list of its own, so
// that loops over them vectorize.

pub data Sample { frame: Size, ratio: F64, uncertainty: F64 }

pub data Series { frames: List<Size> = [], ratios: List<F64> = [], uncertainties: List<F64> = [] }
  where ratios.size == frames.size, uncertainties.size == frames.size

pub fn Series.of(samples: [Sample]) -> Series {
  Series {
    frames: samples.map(sample => sample.frame),
    ratios: samples.map(sample => sample.ratio),
    uncertainties: samples.map(sample => sample.uncertainty),
  }
}

pub fn Series.size(self) -> Size { @frames.size }

pub inline fn Series.at(self, at: Size) -> Sample {
  Sample { frame: @frames[at], ratio: @ratios[at], uncertainty: @uncertainties[at] }
}

pub fn Series.samples(self) -> List<Sample> { List.filled_by(@size(), at => @at(at)) }

pub fn Series.filter(self, keep: fn(Sample) -> Bool) -> Series {
  Series.of(@samples().filter(keep))
}
