// Maps each pixel's response to a stimulus. That takes one more reading of the trials' frames, a
// piece of the picture at a time, so that no sums are kept for a whole frame.
import ./change_scale
import ./color_scale { Hidden }
import ./fading { Fading }
import ./measured { Fault, Measured }
import ./recording { Piece, Recording }
import ./stimuli { Trials, Uses }

// More maps would share each reading of a frame, but their sums and pictures take memory.
pub const maps_together = 16

// Each pixel's total ratio before and after the onsets, and its worst fault in those frames.
type Totals { before: List<F64>, after: List<F64>, faults: List<Fault> }
  where before.size == faults.size, after.size == faults.size

fn Totals.new(size: Size) -> Totals {
  zeros = List.filled(size, 0.0)
  Totals { before: zeros, after: zeros, faults: List.filled(size, Fault(0)) }
}

simd fn Totals.add(edit self, frame: Measured, uses: Uses) {
  require frame.faults.size == @faults.size

  if uses.before > 0 { add_times(edit @before, frame.ratios, F64(uses.before)) }
  if uses.after > 0 { add_times(edit @after, frame.ratios, F64(uses.after)) }
  for at, edit worst in @faults { worst = max(worst, frame.faults[at]) }
}

inline fn add_times(edit totals: [F64], ratios: [F32], times: F64) {
  require ratios.size == totals.size

  for at, edit total in totals { total += times * F64(ratios[at]) }
}

// Each pixel's position in the palette.
fn Totals.paint(self, trials: Trials) -> List<u8> {
  stimulus = trials.stimulus
  List.filled_by(@faults.size, at => {
    if measured.hidden_by(@faults[at]) is some(hidden) { return u8(Int(hidden)) }

    // The number of trials is in both means, and cancels. With none, both totals are 0.
    before = @before[at] / F64(stimulus.before_frames)
    after = @after[at] / F64(stimulus.after_frames)
    if before > 0.0 {
      change_scale.entry_for(after / before - 1.0, stimulus.map_limit)
    } else {
      u8(Int(Hidden.too_dim))
    }
  })
}

// Returns this piece of each stimulus's map.
pub fn draw(fish: Recording, fading: Fading, all: [Trials], piece: Piece) -> List<List<u8>> {
  var totals = List.filled(all.size, Totals.new(piece.size()))
  var pixels = Measured.new(piece.size())
  var signal = List.filled(2 * piece.size(), u8(0))
  var reference = List.filled(2 * piece.size(), u8(0))
  for frame in 0..fish.frame_count() {
    if not all.any(trials => trials.uses_of(frame).is_used()) { continue }
    fish.measure_piece(
      frame,
      piece,
      fading.correction(frame),
      edit signal,
      edit reference,
      edit pixels,
    )
    for at, trials in all {
      counts = trials.uses_of(frame)
      if counts.is_used() { totals[at].add(pixels, counts) }
    }
  }

  List.filled_by(all.size, at => totals[at].paint(all[at]))
}
