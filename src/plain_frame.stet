// Says, for the claims, what a frame's points should be. It goes through the whole frame a pixel at
// a time, and knows nothing of bands, lanes, patches or slots.
import ./adder { Adder }
import ./bands { Band, Position, band_pixels }
import ./calibration { Calibration }
import ./ratios { RawBand, RawPixel, Verdict }
import ./regions
import ./tally { Lane, LaneSums, RawBands, Tally, View }
import ./traces { Block }

// The camera's counts in one pair of frames.
pub spec data Exposure { signal: List<u16>, reference: List<u16> }

// Whether the buffers start with pixels start..end, at two little-endian bytes a count.
pub spec fn Exposure.is_in(self, signal: [u8], reference: [u8], start: Int, end: Int) -> Bool {
  0 <= start <= end
    and end <= min(@signal.size, @reference.size)
    and 2 * (end - start) <= min(signal.size, reference.size)
    and every at in 0..end - start {
      word(signal, at) == @signal[start + at] and word(reference, at) == @reference[start + at]
    }
}

spec fn word(bytes: [u8], at: Int) -> Int {
  require 0 <= at and 2 * at + 1 < bytes.size

  bytes[2 * at] + 256 * bytes[2 * at + 1]
}

pub spec data PlainFrame { exposure: Exposure, calibration: Calibration, left_out: List<Bool> = [] }

pub spec fn PlainFrame.pixel(self, at: Int) -> RawPixel {
  @calibration.pixel(at, @exposure.signal.get(at) else 0, @exposure.reference.get(at) else 0)
}

spec fn PlainFrame.leaves_out(self, at: Int) -> Bool { @left_out.get(at) == true }

// Whether `raw` has the counts and the calibration of this band's own pixels.
pub spec fn PlainFrame.has_at(self, band: Band, raw: RawBand) -> Bool {
  @exposure.is_in(raw.signal, raw.reference, band.start, band.end)
    and @calibration.has_at(band, raw.calibration)
    and identical(raw.optics, @calibration.optics)
}

// The claims on coloring share `RawBand.pixel` with the code, so it needs a claim of its own.
pub proof fn PlainFrame.has_same_pixels(self, band: Band, raw: RawBand) {
  require @has_at(band, raw)

  claim every at in 0..band.size() { identical(raw.pixel(at), @pixel(band.start + at)) }
}

// How many of the first `end` pixels have this label and this verdict.
pub spec fn PlainFrame.count(self, labels: [u16], label: u16, verdict: Verdict, end: Int) -> Int {
  range_list(0, end).count(
    at => labels.get(at) == label
      and ratios.verdict_on(@pixel(at), @calibration.optics, @leaves_out(at)) == verdict
  )
}

// The sums of those of the first `end` pixels that have this label, are usable and aren't left out.
pub spec fn PlainFrame.sums(self, labels: [u16], label: u16, unfading: F32, end: Int) -> LaneSums {
  if end <= 0 {
    return LaneSums { reference: 0.0, signal: 0.0, variance: 0.0 }
  }

  before = @sums(labels, label, unfading, end - 1)
  if labels.get(end - 1) != label { return before }
  before.plus(tally.share_of(@pixel(end - 1), @calibration.optics, @leaves_out(end - 1), unfading))
}

// Whether one lane of a block has every region's true counts and sums in this frame.
pub spec fn PlainFrame.is_added_up_in(
  self,
  block: Block,
  lane: Lane,
  labels: [u16],
  unfading: F32,
) -> Bool {
  every at, region in block.regions.value {
    block.counts.get(at)?.get(lane) is some(counts)
      and block.sums.get(at) is some(sums)
      and identical(sums.of(lane), @sums(labels, region.label, unfading, labels.size))
      and every verdict: Verdict {
        counts.of(verdict) == @count(labels, region.label, verdict, labels.size)
      }
  }
}

// In how many of these frames one pixel has this verdict, before any is left out as faded.
pub spec fn frames_with(
  verdict: Verdict,
  at: Int,
  frames: [Exposure],
  calibration: Calibration,
) -> Int {
  frames.count(exposure => {
    pixel = PlainFrame { exposure, calibration }.pixel(at)
    ratios.verdict_on(pixel, calibration.optics, false) == verdict
  })
}

// The rest is for the proofs.

// Whether one lane of an adder has every region's true counts and sums, in the bands that it's
// done.
pub spec fn PlainFrame.is_begun_in(self, sums: Adder, lane: Lane, unfading: F32) -> Bool {
  labels = sums.marked.labels
  end = min(sums.bands_done * band_pixels, labels.size)
  every at, region in sums.marked.all.value {
    sums.found().get(at) is some(found)
      and identical(found.sums.of(lane), @sums(labels, region.label, unfading, end))
      and every verdict: Verdict {
        found.count(lane, verdict) == @count(labels, region.label, verdict, end)
      }
  }
}

pub spec fn Exposure.is_in_lane(self, raw: RawBands, lane: Lane, band: Band) -> Bool {
  band.end <= min(@signal.size, @reference.size) and every at in 0..band.size() {
    identical(raw.signal.count(lane, Position(at)), F32(@signal[band.start + at]))
      and identical(raw.reference.count(lane, Position(at)), F32(@reference[band.start + at]))
  }
}

spec fn PlainFrame.is_in_view(self, view: View, lane: Lane, band: Band) -> Bool {
  identical(view.optics, @calibration.optics)
    and @calibration.has_at(band, view.calibration)
    and @exposure.is_in_lane(view.raw, lane, band)
    and every at in 0..band.size() { view.left_out.get(at) == @leaves_out(band.start + at) }
}

// A band that has no regions needn't have been read.
pub proof fn PlainFrame.adds_band(self, view: View, lane: Lane, before: Adder, after: Adder) {
  require @is_begun_in(before, lane, view.raw.unfading[lane]), after.follows(before, view)
  require before.marked.bands[before.bands_done].patches.is_empty()
    or @is_in_view(view, lane, before.marked.bands[before.bands_done].band)

  claim @is_begun_in(after, lane, view.raw.unfading[lane])

  (band, labels) = (before.marked.bands[before.bands_done].band, before.marked.labels)
  prove every at, region in before.marked.all.value {
    identical(
      after.found()[at].sums.of(lane),
      @sums(labels, region.label, view.raw.unfading[lane], band.end),
    )
      and every verdict: Verdict {
        after.found()[at].count(lane, verdict) == @count(labels, region.label, verdict, band.end)
      }
  } by {
    @adds_pixels(view, lane, band, labels, region.label, before.found()[at], band.end)
  }
}

proof fn PlainFrame.adds_pixels(
  self,
  view: View,
  lane: Lane,
  band: Band,
  labels: [u16],
  label: u16,
  before: Tally,
  end: Int,
) {
  require band.start <= end <= band.end <= labels.size
  require @is_in_view(view, lane, band)
    or regions.places_of(labels[band.start..band.end], label).size == 0
  require identical(before.sums.of(lane), @sums(labels, label, view.raw.unfading[lane], band.start))
  decreases end - band.start

  spec places = regions.places_of(labels[band.start..end], label)
  claim identical(
    view.added(before.sums, lane, places, places.size),
    @sums(labels, label, view.raw.unfading[lane], end),
  )
  claim every verdict: Verdict {
    @count(labels, label, verdict, band.start) + view.count(lane, verdict, places)
      == @count(labels, label, verdict, end)
  }

  if end > band.start {
    @adds_pixels(view, lane, band, labels, label, before, end - 1)
    earlier = regions.places_of(labels[band.start..end - 1], label)
    last = Position(end - 1 - band.start)
    prove places == earlier + if labels[end - 1] == label { [last] } else { [] }
    prove if labels[end - 1] == label { identical(view.pixel(lane, last), @pixel(end - 1)) }
    view.adds_in_parts(before.sums, places, 0, before.sums, earlier, earlier.size)
  }
}
