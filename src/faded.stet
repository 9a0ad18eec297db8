// Finds the pixels that fade out of use. A region's ratio would shift as it lost them, so they're
// left out of it from the first frame.
import parallel
import cpu/simd512
import ./ratios { RawBand }

// A pixel is judged by this many of a recording's last kept frames, or by all if there are fewer.
pub const judged_frames = 10

// A pixel has `faded` if it's too dim in over half of those frames. Any other is `lasting` if it's
// usable in one of them.
pub type Ending = faded | lasting | unusable

pub spec fn ending_of(too_dim: Int, usable: Int, frames: Int) -> Ending {
  if too_dim > frames - too_dim { :faded } else if usable == 0 { :unusable } else { :lasting }
}

// How often each pixel of a band has been too dim, and how often usable.
pub type Watch {
  pub readonly frames: Size = 0,
  pub readonly too_dim: List<u8>,
  pub readonly usable: List<u8>,
} where too_dim.size == usable.size
  claim every at in 0..@usable.size { @too_dim[at] <= @frames and @usable[at] <= @frames }

pub fn Watch.new(size: Size) -> Watch {
  claim result.frames == 0 and result.usable.size == size

  Watch { too_dim: List.filled(size, u8(0)), usable: List.filled(size, u8(0)) }
}

pub simd fn Watch.add(edit self, raw: RawBand) {
  require raw.size() == @usable.size, @frames < judged_frames

  claim @frames == old @frames + 1 and @usable.size == raw.size()
  claim every at in 0..raw.size() {
    verdict = ratios.verdict_on(raw.pixel(at), raw.optics, false)
    @too_dim[at] == (old @too_dim)[at] + Int(verdict is :too_dim)
      and @usable[at] == (old @usable)[at] + Int(verdict is :usable)
  }

  simd512.enable()
  optics = raw.optics
  for at in 0..raw.size() {
    pixel = raw.pixel(at).measure(optics, 1.0)
    too_dim = pixel.choose(saturated: 0, uncalibrated: 0, too_dim: 1, usable: 0)

    // These never wrap, but a guard would keep the loop from being vectorized.
    @too_dim[at] = @too_dim[at] +% u8.wrap(too_dim)
    @usable[at] = @usable[at] +% u8(Int(pixel.is_usable()))
  }

  @frames += 1
}

pub simd fn Watch.endings(self) -> List<Ending> {
  claim result.size == @usable.size
  claim every at, ending in result { ending == ending_of(@too_dim[at], @usable[at], @frames) }

  List.filled_by(@usable.size, at => {
    if 2 * Int(@too_dim[at]) > @frames {
      :faded
    } else if @usable[at] > 0 {
      :lasting
    } else {
      :unusable
    }
  })
}

const label_count = 1 << 16

pub type FadedPixels {
  pub readonly left_out: List<Bool>,  // For each pixel of a frame.
  has_faded: List<Bool>,              // For each label.
  has_lasting: List<Bool>,
} where has_faded.size == label_count, has_lasting.size == label_count

spec fn has_any(labels: [u16], endings: [Ending], label: u16, ending: Ending) -> Bool {
  any at in 0..labels.size { labels[at] == label and endings.get(at) == ending }
}

pub fn FadedPixels.new(labels: [u16], endings: [Ending]) -> FadedPixels {
  require labels.size == endings.size

  // Only faded pixels are left out, and each of those is, unless its region keeps them.
  claim result.left_out.size == labels.size and every at, label in labels {
    result.left_out[at] == (endings[at] is :faded and not result.are_kept_by(label))
  }

  claim every label: u16 {
    result.are_kept_by(label)
      == (has_any(labels, endings, label, :faded) and not has_any(labels, endings, label, :lasting))
  }

  var has_faded = List.filled(label_count, false), has_lasting = List.filled(label_count, false)
  for at, label in labels {
    invariant every other: u16 {
      has_faded[other] == has_any(labels[..at], endings, other, :faded)
        and has_lasting[other] == has_any(labels[..at], endings, other, :lasting)
    }

    if endings[at] is :faded { has_faded[label] = true }
    if endings[at] is :lasting { has_lasting[label] = true }
  }

  left_out =
    parallel.filled_by(labels.size, at => endings[at] is :faded and has_lasting[labels[at]])
  FadedPixels { left_out, has_faded, has_lasting }
}

// A region keeps its faded pixels if it has no lasting one to be measured by.
pub fn FadedPixels.are_kept_by(self, label: u16) -> Bool {
  @has_faded[label] and not @has_lasting[label]
}
