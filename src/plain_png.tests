// Reads back our PNGs, by the tables of RFC 1951. test/end_to_end.py does the same with zlib.
import crc
import cursor
import cursor/low_bits

pub data Picture { palette: List<u8>, rows: List<List<u8>> }

const run_bases = [
  3, 4, 5, 6, 7, 8, 9, 10, 11, 13, 15, 17, 19, 23, 27, 31, 35, 43, 51, 59, 67, 83, 99, 115, 131,
  163, 195, 227, 258,
]

const run_extra_bits = [
  0, 0, 0, 0, 0, 0, 0, 0, 1, 1, 1, 1, 2, 2, 2, 2, 3, 3, 3, 3, 4, 4, 4, 4, 5, 5, 5, 5, 0,
]

pub fn decode(file: [u8]) -> Picture {
  var input = cursor.new(file[8..]), chunks = Map<Text, List<u8>>()
  while not input.is_at_end() {
    named = input.bytes(4 + Int(input.be32()))
    if input.be32() != crc.crc32(0, named) { panic("a chunk's checksum is wrong") }
    chunks.get_or_insert(named[..4].utf8_lossy(), []).extend(named[4..])
  }

  width = Int(chunks["IHDR"].load_be32(0))
  rows = inflate(chunks["IDAT"]).chunks(width + 1).map(line => copy line[1..])
  if rows.size != chunks["IHDR"].load_be32(4) { panic("the height is wrong") }
  Picture { palette: chunks["PLTE"], rows }
}

fn inflate(stream: [u8]) -> List<u8> {
  var bits = low_bits.reader(stream[2..]), bytes = List<u8>()
  var is_last = false
  while not is_last {
    is_last = bits.unsigned(1) == 1
    match bits.unsigned(2) {
      0 => read_stored_block(edit bits, edit bytes)
      1 => read_fixed_block(edit bits, edit bytes)
      else => panic("expected a stored block, or the fixed codes")
    }
  }

  var low = 1, high = 0
  for byte in bytes {
    low = (low + byte) % 65_521
    high = (high + low) % 65_521
  }

  if stream.load_be32(stream.size - 4) != high * 65_536 + low {
    panic("the Adler checksum is wrong")
  }

  bytes
}

fn read_stored_block(edit bits: low_bits.Reader, edit bytes: List<u8>) {
  _ = bits.align()
  size = bits.unsigned(16)
  if bits.unsigned(16) != 0xffff - size { panic("a stored block's size is wrong") }
  for _ in 0..size { bytes.push(u8(bits.unsigned(8))) }
}

fn read_fixed_block(edit bits: low_bits.Reader, edit bytes: List<u8>) {
  loop {
    symbol = read_symbol(edit bits)
    if symbol == 256 { break }
    if symbol < 256 {
      bytes.push(u8(symbol))
    } else {
      length = run_bases[symbol - 257] + bits.unsigned(run_extra_bits[symbol - 257])
      if bits.unsigned(5) != 0 { panic("expected a distance of 1") }
      bytes.grow_by(length, bytes[bytes.size - 1])
    }
  }
}

fn read_symbol(edit bits: low_bits.Reader) -> Int {
  var code = 0
  for _ in 0..7 { code = 2 * code + bits.unsigned(1) }
  if code < 24 { return 256 + code }
  code = 2 * code + bits.unsigned(1)
  if code < 192 { return code - 48 }
  if code < 200 { return 280 + code - 192 }
  144 + 2 * code + bits.unsigned(1) - 400
}
