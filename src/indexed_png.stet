// Writes a PNG with a palette, a row at a time.
//
// An activity map is noisy color on a flat background, so there's little to gain from searching for
// matches. The pixels go in one DEFLATE block (RFC 1951) with the fixed codes, and only runs of one
// color are compressed.
import crc
import cursor/low_bits

pub type Color = [u8; 3]

const signature: [u8] = [0x89, 'P', 'N', 'G', '\r', '\n', 0x1a, '\n']
const zlib_header: [u8] = [0x78, 0x01]
const no_filter: [u8] = [0]
const chunk_bytes = 1 << 20

const min_run = 3
const max_run = 258
const end_of_block = 256
const distance_code_bits = 5  // The code for a distance of 1 is all zeros.

// Bits in the order that they're written, lowest first.
data Code { bits: u16, size: u8 } where size <= 18

// The fixed Huffman code, from section 3.2.6.
fn symbol_code(symbol: Int) -> Code {
  (code, size) = match symbol {
    0..=143 => (0b0011_0000 + symbol, 8)
    144..=255 => (0b1_1001_0000 + symbol - 144, 9)
    256..=279 => (symbol - 256, 7)
    else => (0b1100_0000 + symbol - 280, 8)
  }

  var reversed = 0
  for bit in 0..size { reversed = (reversed << 1) | ((code >> bit) & 1) }
  Code { bits: u16(reversed), size: u8(size) }
}

// Repeats the last byte: a length's symbol, its extra bits and the distance, from section 3.2.5.
fn run_code(length: Int) -> Code {
  excess = length - min_run
  extra_bits = if length == max_run { 0 } else { max(u64(excess).bit_width() - 3, 0) }
  symbol =
    symbol_code(if length == max_run { 285 } else { 257 + 4 * extra_bits + (excess >> extra_bits) })
  extra = u16(excess % (1 << extra_bits))
  Code {
    bits: symbol.bits | (extra << symbol.size),
    size: symbol.size + u8(extra_bits + distance_code_bits),
  }
}

const literal_codes = List.filled_by(256, byte => symbol_code(byte))
const run_codes = List.filled_by(max_run - min_run + 1, excess => run_code(min_run + excess))

// The checksum of RFC 1950.
type Adler { low: u32 = 1, high: u32 = 0 }

const adler_modulus = 65_521
const adler_block = 4096  // The sums over this many bytes can't wrap.

// Weighting each byte by its distance from the block's end gives sums that vectorize.
simd fn Adler.add(edit self, bytes: [u8]) {
  for block in bytes.chunks(adler_block) {
    var sum: u32 = 0, weighted: u32 = 0
    for at, byte in block {
      sum = sum +% u32(byte)
      weighted = weighted +% u32(byte) *% u32.wrap(block.size - at)
    }

    @high = (@high + @low * u32(block.size) + weighted) % adler_modulus
    @low = (@low + sum) % adler_modulus
  }
}

pub type Encoder {
  width: Size,
  height: Size = 0,
  stream: low_bits.Writer,
  checksum: Adler = Adler {},
}

pub fn Encoder.new(width: Size) -> Encoder {
  var stream = low_bits.Writer.append_to(zlib_header)
  stream.put(0b01_1, 3)  // This is the last block, and it has the fixed codes.
  Encoder { width, stream }
}

pub fn Encoder.add_row(edit self, pixels: [u8]) {
  require pixels.size == @width

  @compress(no_filter)
  @compress(pixels)
  @height += 1
}

inline fn Encoder.put(edit self, code: Code) { @stream.put(code.bits, code.size) }

fn Encoder.compress(edit self, bytes: [u8]) {
  @checksum.add(bytes)
  var at: Size = 0
  while at < bytes.size {
    byte = bytes[at]
    @put(literal_codes[byte])
    at += 1
    if bytes.get(at) != byte { continue }

    // In a run, each byte is the same as the one before it.
    run = bytes[at..].first_items(max_run).common_prefix(bytes[at - 1..]).size
    if run >= min_run {
      @put(run_codes[run - min_run])
      at += run
    }
  }
}

pub fn Encoder.finish(take self, palette: [Color]) -> List<u8> {
  @put(symbol_code(end_of_block))
  var compressed = @stream.finish()
  compressed.put_be32((@checksum.high << 16) | @checksum.low)

  // The header ends with 8 bits a pixel, a palette, and the standard methods with no interlacing.
  var file = copy signature
  add_chunk(edit file, "IHDR", concat([
    u32(@width).be_bytes(),
    u32(@height).be_bytes(),
    [8, 3, 0, 0, 0],
  ]))
  add_chunk(edit file, "PLTE", palette.flat_map(color => copy color[..]))
  for piece in compressed.chunks(chunk_bytes) { add_chunk(edit file, "IDAT", piece) }
  add_chunk(edit file, "IEND", [])
  file
}

fn add_chunk(edit file: List<u8>, name: Str, body: [u8]) {
  file.put_be32(u32(body.size))
  file.extend(name)
  file.extend(body)
  file.put_be32(crc.crc32(crc.crc32(0, name), body))
}
