// Finds the pixels that fade out of use. A region's ratio would shift as it lost them, so they're
// left out of it from the first frame.
import parallel
import cpu/simd512
import ./ratios { RawBand }

// A pixel is judged by this many of a recording's last frames, or by all if there are fewer.
pub const judged_frames = 10

// A pixel has `faded` if it's too dim in over half of those frames. Any other is `lasting` if it's
// usable in one of them.
pub type Ending = faded | lasting | unusable

// How often each pixel of a band has been too dim, and how often usable.
pub type Watch { frames: Size = 0, too_dim: List<u8>, usable: List<u8> }
  where too_dim.size == usable.size

pub fn Watch.new(size: Size) -> Watch {
  Watch { too_dim: List.filled(size, u8(0)), usable: List.filled(size, u8(0)) }
}

pub simd fn Watch.add(edit self, raw: RawBand) {
  require raw.size() == @usable.size, @frames < judged_frames

  simd512.enable()
  optics = raw.optics
  for at in 0..raw.size() {
    pixel = raw.pixel(at).measure(optics, 1.0)
    too_dim = pixel.choose(saturated: 0, uncalibrated: 0, too_dim: 1, usable: 0)

    // These never wrap, but a guard would keep the loop from being vectorized.
    @too_dim[at] = @too_dim[at] +% u8.wrap(too_dim)
    @usable[at] = @usable[at] +% u8(Int(pixel.is_usable()))
  }

  @frames += 1
}

pub simd fn Watch.endings(self) -> List<Ending> {
  List.filled_by(@usable.size, at => {
    if 2 * Int(@too_dim[at]) > @frames {
      :faded
    } else if @usable[at] > 0 {
      :lasting
    } else {
      :unusable
    }
  })
}

const label_count = 1 << 16

pub type FadedPixels {
  pub readonly left_out: List<Bool>,  // For each pixel of a frame.
  has_faded: List<Bool>,              // For each label.
  has_lasting: List<Bool>,
} where has_faded.size == label_count, has_lasting.size == label_count

pub fn FadedPixels.new(labels: [u16], endings: [Ending]) -> FadedPixels {
  require labels.size == endings.size

  var has_faded = List.filled(label_count, false), has_lasting = List.filled(label_count, false)
  for at, label in labels {
    if endings[at] is :faded { has_faded[label] = true }
    if endings[at] is :lasting { has_lasting[label] = true }
  }

  left_out =
    parallel.filled_by(labels.size, at => endings[at] is :faded and has_lasting[labels[at]])
  FadedPixels { left_out, has_faded, has_lasting }
}

// A region keeps its faded pixels if it has no lasting one to be measured by.
pub fn FadedPixels.are_kept_by(self, label: u16) -> Bool {
  @has_faded[label] and not @has_lasting[label]
}
