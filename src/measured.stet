// Each pixel's ratio and fault in a piece of one frame, which several maps can share.
import cpu/simd512
import ./color_scale { Hidden }
import ./ratios { Optics, RawBand, RawPixel }

// Of two faults, the one with the higher number is shown. A usable pixel has 0.
pub type Fault = u8

const no_fault: Fault = 0
const too_dim: Fault = 1
const uncalibrated: Fault = 2
const saturated: Fault = 3

pub inline fn hidden_by(fault: Fault) -> Hidden? {
  if fault == no_fault { return none }
  if fault == too_dim {
    :too_dim
  } else if fault == uncalibrated {
    :uncalibrated
  } else {
    :saturated
  }
}

pub spec fn fault_of(raw: RawPixel, optics: Optics) -> Fault {
  match ratios.verdict_on(raw, optics, false) {
    :usable | :faded => no_fault
    :too_dim => too_dim
    :uncalibrated => uncalibrated
    :saturated => saturated
  }
}

// A ratio means nothing if its pixel has a fault.
pub type Measured { pub readonly ratios: List<F32>, pub readonly faults: List<Fault> }
  where ratios.size == faults.size

pub fn Measured.new(size: Size) -> Measured {
  Measured { ratios: List.filled(size, F32(0)), faults: List.filled(size, no_fault) }
}

// Measures a band, whose first pixel is at `start` in the piece.
pub simd fn Measured.put(edit self, start: Size, raw: RawBand, unfading: F32) {
  require start + raw.size() <= @faults.size

  claim @faults.size == old @faults.size and @faults[..start] == (old @faults)[..start]
  claim every at in 0..raw.size() { @faults[start + at] == fault_of(raw.pixel(at), raw.optics) }

  simd512.enable()
  optics = raw.optics
  for at in 0..raw.size() {
    pixel = raw.pixel(at).measure(optics, unfading)
    @ratios[start + at] = pixel.ratio
    @faults[start + at] = u8.wrap(pixel.choose(saturated, uncalibrated, too_dim, usable: no_fault))
  }
}
