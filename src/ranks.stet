// Finds the values that a sort would put in the middle. Vectors can compare and count far faster
// than anything can be moved, so nothing is rearranged. No value may be NaN.
import masks
import sorted
import cpu/simd512

// This many values can each have a bit of one mask.
pub const max_few = 64

// They're compared this many at a time.
pub const block_size = 16

// Counting stops after this many guesses, which only ties or a very uneven spread use up.
const max_guesses = 24

// Returns a bit for each of the first `size` values that equals the one at `rank` in their order.
// Those after them are only there to fill the last block.
pub simd fn among_few(padded: [F64], size: Size, rank: Size) -> u64 {
  require rank < size <= max_few, size.round_up(block_size) <= padded.size

  simd512.enable()
  all = u64.max_value() >> (max_few - size)

  // For one block, it's quicker to count how many are below each. With ties, none may have the
  // rank.
  if size <= block_size {
    var places = [0; block_size]
    for other in padded[..size] {
      for k in 0..block_size {
        places[k] = if other < padded[k] { places[k] +% 1 } else { places[k] }
      }
    }

    found = all & masks.bitmask_x16(k => places[k] == rank)
    if found != 0 { return found }
  }

  var candidates = all
  for _ in 0..size {
    pivot = padded[masks.first_set_bit(candidates)]
    var below: u64 = 0, above: u64 = 0
    for block in 0..size.ceil_div(block_size) {
      at = block_size * block
      below |= u64(masks.bitmask_x16(k => padded[at + k] < pivot)) << at
      above |= u64(masks.bitmask_x16(k => padded[at + k] > pivot)) << at
    }

    is_below = (below & all).count_ones() > rank
    is_above = (above & all).count_ones() >= size - rank
    if not (is_below | is_above) { return all & ~(below | above) }
    candidates &= if is_below { below } else { above }
  }

  panic("each pivot is either the answer or ruled out")
}

// The two middle values, which are the same one if there's an odd number. That's after leaving out
// the `least` lowest ones, and the `most` highest.
pub fn middle_two(values: [F64], least: Size = 0, most: Size = 0) -> (F64, F64) {
  require least + most < values.size

  count = values.size - least - most
  neighbors(values, least + (count - 1) / 2, least + count / 2)
}

// The values at two ranks, which are the same or next to each other.
pub fn neighbors(values: [F64], lower: Size, upper: Size) -> (F64, F64) {
  require lower <= upper <= lower + 1, upper < values.size

  if values.size <= max_few { return at_ranks(values, lower, upper) }
  (low, high) = cuts_around(values, lower, upper)
  at_ranks(between(values, low, high), lower - low.below, upper - low.below)
}

fn at_ranks(values: [F64], lower: Size, upper: Size) -> (F64, F64) {
  if values.size > max_few {
    var arranged = copy values
    sorted.select_nth(edit arranged, upper, (a, b) => a < b)
    return (arranged[..lower + 1].max() else panic("it has that rank"), arranged[upper])
  }

  var padded = [0.0; max_few]
  padded[..values.size].copy_from(values)
  first = padded[masks.first_set_bit(among_few(padded, values.size, lower))]
  if upper == lower { return (first, first) }
  (first, padded[masks.first_set_bit(among_few(padded, values.size, upper))])
}

// A level, and how many values are under it. An infinite one stands for no limit.
data Cut { level: F64, below: Size }

simd fn Cut.at(level: F64, values: [F64]) -> Cut {
  simd512.enable()
  var below = 0
  for value in values { below += Int(value < level) }
  Cut { level, below }
}

// Closes in on the two ranks by the secant method. A poor guess only leaves more between the cuts.
fn cuts_around(values: [F64], lower: Size, upper: Size) -> (Cut, Cut) {
  var low = Cut { level: -F64.infinity(), below: 0 }
  var high = Cut { level: F64.infinity(), below: values.size }
  var last = low, before_last = high

  // A guess aims outside the ranks, so as to land on the side that it's meant for.
  enough = max(max_few, values.size / 128)
  margin = enough / 6
  for guess in 0..max_guesses {
    if high.below - low.below <= enough { break }
    aim = if lower - low.below > high.below - upper { lower - margin } else { upper + margin }
    var level = last.level
      + (before_last.level - last.level) * F64(aim - last.below)
        / F64(before_last.below - last.below)
    if not (low.level < level < high.level) { level = (low.level + high.level) / 2.0 }
    if not (low.level < level < high.level) {
      level = values[(7 * guess + 9) % max_guesses * values.size / max_guesses]
    }

    if not (low.level < level < high.level) { continue }
    (before_last, last) = (last, Cut.at(level, values))
    if last.below <= lower { low = last } else if last.below > upper { high = last }
  }

  (low, high)
}

simd fn between(values: [F64], low: Cut, high: Cut) -> List<F64> {
  simd512.enable()
  (least, most) = (low.level, high.level)
  var found = List<F64>(), at: Size = 0
  found.reserve(high.below - low.below)
  while at + 64 <= values.size {
    var inside = masks.bitmask_x64(k => (values[at + k] >= least) & (values[at + k] <= most))
    while inside != 0 {
      found.push(values[at + masks.first_set_bit(inside)])
      inside = masks.clear_first_set_bit(inside)
    }

    at += 64
  }

  for value in values[at..] {
    if (value >= least) & (value <= most) { found.push(value) }
  }

  found
}
