// Maps each pixel's response to a stimulus. That takes one more reading of the trials' frames, a
// piece of the picture at a time, so that no sums are kept for a whole frame.
import ./change_scale
import ./color_scale { Hidden, ramp_start }
import ./fading { Fading }
import ./measured { Fault, Measured }
import ./plain_frame { Exposure }
import ./ratios
import ./recording { Piece, Recording }
import ./stimuli { Trials, Uses }

// More maps would share each reading of a frame, but their sums and pictures take memory.
pub const maps_together = 16

// Each pixel's total ratio before and after the onsets, and its worst fault in those frames.
type Totals { before: List<F64>, after: List<F64>, faults: List<Fault> }
  where before.size == faults.size, after.size == faults.size

fn Totals.new(size: Size) -> Totals {
  zeros = List.filled(size, 0.0)
  Totals { before: zeros, after: zeros, faults: List.filled(size, Fault(0)) }
}

simd fn Totals.add(edit self, frame: Measured, uses: Uses) {
  require frame.faults.size == @faults.size

  claim @faults.size == frame.faults.size
  claim every at, worst in @faults { worst == max((old @faults)[at], frame.faults[at]) }

  if uses.before > 0 { add_times(edit @before, frame.ratios, F64(uses.before)) }
  if uses.after > 0 { add_times(edit @after, frame.ratios, F64(uses.after)) }
  for at, edit worst in @faults { worst = max(worst, frame.faults[at]) }
}

inline fn add_times(edit totals: [F64], ratios: [F32], times: F64) {
  require ratios.size == totals.size

  for at, edit total in totals { total += times * F64(ratios[at]) }
}

// Each pixel's position in the palette.
fn Totals.paint(self, trials: Trials) -> List<u8> {
  claim result.size == @faults.size
  claim every at, entry in result {
    if @faults[at] > 0 { entry < ramp_start }
  }

  stimulus = trials.stimulus
  List.filled_by(@faults.size, at => {
    if measured.hidden_by(@faults[at]) is some(hidden) { return u8(Int(hidden)) }

    // The number of trials is in both means, and cancels. With none, both totals are 0.
    before = @before[at] / F64(stimulus.before_frames)
    after = @after[at] / F64(stimulus.after_frames)
    if before > 0.0 {
      change_scale.entry_for(after / before - 1.0, stimulus.map_limit)
    } else {
      u8(Int(Hidden.too_dim))
    }
  })
}

// Returns this piece of each stimulus's map.
pub fn draw(fish: Recording, fading: Fading, all: [Trials], piece: Piece) -> List<List<u8>> {
  claim if succeeds {
    result.size == all.size and every map in result { map.size == piece.size() }
  }

  // It reads just the trials' frames, and so none that's skipped.
  claim before Recording.measure_piece(frame: measured_frame) {
    any trials in all { trials.include(measured_frame) }
  }

  // A pixel that's unusable in any frame of a map's trials never has the color of a change.
  claim every frame in 0..fish.frame_count() {
    every exposure: Exposure {
      if succeeds and recording.was_read_as(frame, exposure) {
        every map, trials in all {
          if trials.include(frame) {
            every at, entry in result[map] {
              entry < ramp_start
                or ratios.is_trusted(
                  fish.plain(exposure).pixel(piece.start + at),
                  fish.calibration.optics,
                )
            }
          }
        }
      }
    }
  }

  var totals = List.filled(all.size, Totals.new(piece.size()))
  var pixels = Measured.new(piece.size())
  var signal = List.filled(2 * piece.size(), u8(0))
  var reference = List.filled(2 * piece.size(), u8(0))
  for frame in 0..fish.frame_count() {
    invariant every earlier in 0..frame {
      every exposure: Exposure {
        if recording.was_read_as(earlier, exposure) {
          every map, trials in all {
            if trials.include(earlier) {
              every at, worst in totals[map].faults {
                worst >= measured.fault_of(
                  fish.plain(exposure).pixel(piece.start + at),
                  fish.calibration.optics,
                )
              }
            }
          }
        }
      }
    }

    if not all.any(trials => trials.uses_of(frame).is_used()) { continue }
    fish.measure_piece(
      frame,
      piece,
      fading.correction(frame),
      edit signal,
      edit reference,
      edit pixels,
    )
    add_to_each(edit totals, all, frame, pixels)
  }

  List.filled_by(all.size, at => totals[at].paint(all[at]))
}

// Adds a frame to the totals of each stimulus whose trials have it.
fn add_to_each(edit totals: [Totals], all: [Trials], frame: Size, pixels: Measured) {
  require totals.size == all.size, every found in totals { found.faults.size == pixels.faults.size }

  claim every map, found in totals {
    found.faults.size == pixels.faults.size and every at, worst in found.faults {
      worst == max(
        (old totals)[map].faults[at],
        if all[map].include(frame) { pixels.faults[at] } else { 0 },
      )
    }
  }

  for map, trials in all {
    counts = trials.uses_of(frame)
    if counts.is_used() { totals[map].add(pixels, counts) }
  }
}
