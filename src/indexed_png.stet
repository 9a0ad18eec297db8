// Writes a PNG with a palette, some pixels at a time.
//
// An activity map is noisy color on a flat background, so there's little to gain from coding it. In
// the DEFLATE stream (RFC 1951), each long run of one color is a block with the fixed codes, and
// the pixels between those are stored as they are.
import crc
import masks
import cpu/simd512
import ./adler { Adler }

pub type Color = [u8; 3]

const signature: [u8] = [0x89, 'P', 'N', 'G', '\r', '\n', 0x1a, '\n']
const zlib_header: [u8] = [0x78, 0x01]
const no_filter: u8 = 0

// A stored block's header is three bits, and then padding to the end of their byte.
const stored_header = Code { bits: 0b00_0, size: 3 }
const fixed_header = Code { bits: 0b01_0, size: 3 }
const empty_last_block: [u8] = [0b00_1, 0, 0, 0xff, 0xff]

// With a filter's byte before each row, this many pixels always fit in one stored block.
const chunk_pixels = 32_767

const min_run = 3
const max_run = 258
const end_of_block = 256
const distance_code_bits = 5  // The code for a distance of 1 is all zeros.

// A shorter run would hardly pay for the headers around it.
const long_run = 16

// Bits in the order that they're written, lowest first.
data Code { bits: u16, size: u8 } where size <= 18

// The fixed Huffman code, from section 3.2.6.
fn symbol_code(symbol: Int) -> Code {
  (code, size) = match symbol {
    0..=143 => (0b0011_0000 + symbol, 8)
    144..=255 => (0b1_1001_0000 + symbol - 144, 9)
    256..=279 => (symbol - 256, 7)
    else => (0b1100_0000 + symbol - 280, 8)
  }

  var reversed = 0
  for bit in 0..size { reversed = (reversed << 1) | ((code >> bit) & 1) }
  Code { bits: u16(reversed), size: u8(size) }
}

// Repeats the last byte: a length's symbol, its extra bits and the distance, from section 3.2.5.
fn run_code(length: Int) -> Code {
  excess = length - min_run
  extra_bits = if length == max_run { 0 } else { max(u64(excess).bit_width() - 3, 0) }
  symbol =
    symbol_code(if length == max_run { 285 } else { 257 + 4 * extra_bits + (excess >> extra_bits) })
  extra = u16(excess % (1 << extra_bits))
  Code {
    bits: symbol.bits | (extra << symbol.size),
    size: symbol.size + u8(extra_bits + distance_code_bits),
  }
}

const end_code = symbol_code(end_of_block)
const run_codes = List.filled_by(max_run - min_run + 1, excess => run_code(min_run + excess))

pub type Encoder {
  width: Size,
  pixels_left: Size,
  file: List<u8>,
  lines: List<u8> = [],  // The latest pixels, with a filter's byte before each row.
  checksum: Adler = Adler.new(),
} where width > 0

// The picture is written over `file`, whose memory is used again.
pub fn Encoder.new(
  width: Size,
  height: Size,
  palette: [Color],
  take file: List<u8> = [],
) -> Encoder {
  file.clear()
  size = (width + 1) * height
  file.reserve(size + size / 256 + 4 * palette.size)
  file.extend(signature)

  // The header ends with 8 bits a pixel, a palette, and the standard methods with no interlacing.
  add_chunk(edit file, "IHDR", (edit body) => {
    body.put_be32(u32(width))
    body.put_be32(u32(height))
    body.extend([8, 3, 0, 0, 0])
  })

  add_chunk(edit file, "PLTE", (edit body) => {
    for color in palette { body.extend(color) }
  })

  add_chunk(edit file, "IDAT", (edit body) => body.extend(zlib_header))
  Encoder { width, pixels_left: width * height, file }
}

// Adds the next pixels, counting along the rows.
pub fn Encoder.add(edit self, pixels: [u8]) {
  require pixels.size <= @pixels_left

  for piece in pixels.chunks(chunk_pixels) {
    @lay_out(piece)
    @checksum.add(@lines)
    add_chunk(edit @file, "IDAT", (edit body) => compress(edit body, @lines))
  }
}

fn Encoder.lay_out(edit self, pixels: [u8]) {
  @lines.clear()
  var rest = pixels
  while not rest.is_empty() {
    left_in_row = (@pixels_left - 1) % @width + 1
    if left_in_row == @width { @lines.push(no_filter) }
    row = rest.first_items(left_in_row)
    @lines.extend(row)
    @pixels_left -= row.size
    rest = rest[row.size..]
  }
}

pub fn Encoder.finish(take self) -> List<u8> {
  require @pixels_left == 0

  add_chunk(edit @file, "IDAT", (edit body) => {
    body.extend(empty_last_block)
    body.put_be32(@checksum.value())
  })

  add_chunk(edit @file, "IEND", _ => {})
  @file
}

// `fill` appends the chunk's body.
fn add_chunk(edit file: List<u8>, name: Str, fill: fn(edit List<u8>)) {
  file.put_be32(0)
  start = file.size
  file.extend(name)
  fill(edit file)
  file.store_be32(start - 4, u32(file.size - start - name.size))
  file.put_be32(crc.crc32(0, file[start..]))
}

// The blocks start and end with a stored one, and so on a whole byte.
fn compress(edit stream: List<u8>, bytes: [u8]) {
  stream.push(u8(stored_header.bits))
  var done: Size = 0
  while next_run(bytes, done) is some((start, end)) {
    add_stored(edit stream, bytes[done..start + 1])
    add_repeats(edit stream, end - start - 1)
    done = end
  }

  add_stored(edit stream, bytes[done..])
}

// Returns where a long run starts and ends. It may pass over one in the last 64 bytes.
simd fn next_run(bytes: [u8], from: Size) -> (Size, Size)? {
  simd512.enable()
  var at = from
  while at + 64 < bytes.size {
    // This leaves a bit for each byte that the next eight repeat.
    var repeats = masks.bitmask_x64(k => bytes[at + k] == bytes[at + k + 1])
    repeats &= repeats >> 1
    repeats &= repeats >> 2
    repeats &= repeats >> 4
    if repeats == 0 {
      at += 64 - 7
      continue
    }

    start = at + masks.first_set_bit(repeats)
    at = start + 1 + bytes[start + 1..].common_prefix(bytes[start..]).size
    if at - start >= long_run { return (start, at) }
  }

  none
}

// Adds what follows a stored block's header.
fn add_stored(edit stream: List<u8>, bytes: [u8]) {
  stream.put_le16(u16(bytes.size))
  stream.put_le16(~u16(bytes.size))
  stream.extend(bytes)
}

// Adds a block that repeats the last byte, and the header of a stored block after it.
fn add_repeats(edit stream: List<u8>, count: Size) {
  require count >= min_run

  var pending = Pending {}, left = count
  pending.put(edit stream, fixed_header)
  while left > 0 {
    length = if left <= max_run { left } else { min(max_run, left - min_run) }
    pending.put(edit stream, run_codes[length - min_run])
    left -= length
  }

  pending.put(edit stream, end_code)
  pending.put(edit stream, stored_header)
  for byte in 0..pending.size.ceil_div(8) { stream.push(u8.wrap(pending.bits >> (8 * byte))) }
}

// Bits that are waiting to fill two bytes.
data Pending { bits: u64 = 0, size: Size = 0 }

inline fn Pending.put(edit self, edit stream: List<u8>, code: Code) {
  @bits |= u64(code.bits) << @size
  @size += code.size
  while @size >= 16 {
    stream.put_le16(u16.wrap(@bits))
    @bits >>= 16
    @size -= 16
  }
}
