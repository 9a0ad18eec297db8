// The checksum of RFC 1950.
import cpu/simd512

const modulus = 65_521
const lanes = 16
const step_bytes = 4 * lanes
const block_bytes = 256 * step_bytes  // A sum of one byte from each step fits in 16 bits.

pub type Adler { low: Int = 1, high: Int = 0 }

pub fn Adler.new() -> Adler { Adler {} }
pub fn Adler.value(self) -> u32 { u32((@high << 16) | @low) }

pub fn Adler.add(edit self, bytes: [u8]) {
  for block in bytes.chunks(block_bytes) {
    whole = block.size - block.size % step_bytes
    @add_steps(block[..whole])
    for byte in block[whole..] {
      @low += byte
      @high += @low
    }

    @low %= modulus
    @high %= modulus
  }
}

// Each lane takes four bytes of each step, and counts them as if they were the step's first. What
// that adds too often is taken off at the end. None of the sums can wrap within a block.
simd fn Adler.add_steps(edit self, bytes: [u8]) {
  require bytes.size <= block_bytes

  simd512.enable()
  var lows = [u32(0); lanes], highs = [u32(0); lanes]
  var evens = [u32(0); lanes], odds = [u32(0); lanes]  // Each holds the sums of two places.
  for step in 0..bytes.size / step_bytes {
    for k in 0..lanes {
      four = bytes.load_le32(step * step_bytes + 4 * k)
      (even, odd) = (four & 0x00ff_00ff, (four >> 8) & 0x00ff_00ff)
      evens[k] = evens[k] +% even
      odds[k] = odds[k] +% odd
      lows[k] = lows[k] +% (((even +% odd) & 0xffff) +% ((even +% odd) >> 16))
      highs[k] = highs[k] +% lows[k]
    }
  }

  @high += @low * bytes.size
  for k in 0..lanes {
    @low += lows[k]
    @high += step_bytes * Int(highs[k]) - 4 * k * Int(lows[k])
    @high -= Int(odds[k] & 0xffff) + 2 * Int(evens[k] >> 16) + 3 * Int(odds[k] >> 16)
  }
}
