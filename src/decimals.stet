// Writes measurements. Pixels are measured in single precision, which is good for seven significant
// digits. A table may have tens of millions, so the usual ones are rounded with vectors and written
// eight bytes at a time.
import cpu/simd512

// Writing one may change this many bytes, though fewer of them count.
pub const room = 32

pub fn plain_text(value: F64) -> Text {
  places = (6.0 - value.abs().log10().floor()).to_int_clamped(0, 15)
  "{value.round_to(places)}"
}

// Unlike `plain_text`, this keeps the digits of a number however small it is.
pub fn seven_digits(value: F64) -> Text {
  (digits, exponent) = value.decimal_digits() else panic("it's finite")
  extra = max("{digits.abs()}".size - 7, 0)
  kept = digits.mul_div(1, 10.pow(extra), :half_even) else panic("it only shrinks")
  "{F64.from_decimal(kept, exponent + extra)}"
}

// The seven digits have a byte each, from the lowest. The top byte has the sign's bit, and how many
// places follow the point. It's all zeros for a number that's left to `plain_text`.
pub type Rounded = u64

const minus = u64(1) << 63
const digit_bits = (u64(1) << 56) - 1
const ascii_zeros: u64 = 0x3030_3030_3030_3030
const zero_point_zeros: u64 = 0x3030_3030_3030_2e30  // "0.000000"

// A number that needs more places is written with an exponent.
const max_places = 12

pub simd fn round_all(values: [F64]) -> List<Rounded> {
  simd512.enable()
  var rounded = List.filled(values.size, u64(0))
  for at, value in values { rounded[at] = scaled(value) }
  for edit number in rounded { number = spread_digits(number) }
  rounded
}

// Like a `Rounded`, but with the digits as one binary number.
inline fn scaled(value: F64) -> u64 {
  size = value.abs()
  var power = Power { scale: 1.0, places: 0 }
  power = power.raised(size, 1e8, 8)
  power = power.raised(size, 1e4, 4)
  power = power.raised(size, 1e2, 2)
  power = power.raised(size, 1e1, 1)
  digits = (size * power.scale + 0.5).floor()
  is_usual = (digits >= 1e6) & (digits < 1e7) & (power.places <= max_places)

  // Adding 2^52 leaves a whole number in the low bits.
  packed = ((digits + 4_503_599_627_370_496.0).bits() & 0xff_ffff) | ((power.places & 15) << 56)
  if not is_usual { 0 } else if value < 0.0 { packed | minus } else { packed }
}

data Power { scale: F64, places: u64 }

// Takes more places, if `size` would still have seven digits at most.
inline fn Power.raised(self, size: F64, factor: F64, places: u64) -> Power {
  fits = size * @scale < 1e7 / factor
  Power {
    scale: if fits { @scale * factor } else { @scale },
    places: if fits { @places | places } else { @places },
  }
}

// Splits the number into two parts of four digits, then four of two, then eight of one. Multiplying
// and shifting divides all the parts at once.
inline fn spread_digits(packed: u64) -> Rounded {
  number = packed & 0xff_ffff
  upper = (number * 109_951_163) >> 40
  fours = upper | ((number -% upper * 10_000) <<% 32)
  hundreds = ((fours *% 10_486) >> 20) & 0x7f_0000_007f
  twos = hundreds | ((fours -% hundreds * 100) <<% 16)
  tens = ((twos *% 103) >> 10) & 0x000f_000f_000f_000f
  ones = tens | ((twos -% tens * 10) <<% 8)
  (ones >> 8) | (packed & ~digit_bits)
}

// Writes `value` at `start`, and returns where it ends.
pub inline fn write(edit out: [u8], start: Size, rounded: Rounded, value: F64) -> Size {
  require start + room <= out.size

  if rounded == 0 { return write_plain(edit out, start, value) }
  out[start] = '-'
  at = start + Int(rounded >> 63)
  places = Int((rounded >> 56) & 15)
  digits = rounded & digit_bits
  count = (digits.bit_width() + 7) >> 3  // Trailing zeros are left out.
  if places >= 7 {
    out.store_le64(at, zero_point_zeros)
    out.store_le64(at + places - 5, digits | ascii_zeros)
    return at + places - 5 + count
  }

  whole = 7 - places
  out.store_le64(at, digits | ascii_zeros)
  out[at + whole] = '.'
  out.store_le64(at + whole + 1, (digits | ascii_zeros) >> (8 * whole))
  at + if count > whole { count + 1 } else { whole }
}

fn write_plain(edit out: [u8], start: Size, value: F64) -> Size {
  text = if value == 0.0 { "0" } else { plain_text(value) }
  out[start..start + text.size].copy_from(text.bytes)
  start + text.size
}

pub fn append(edit out: List<u8>, value: F64) {
  var text = [u8(0); room]
  size = write(edit text, 0, spread_digits(scaled(value)), value)
  out.extend(text[..size])
}
