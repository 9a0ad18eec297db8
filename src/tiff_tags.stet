// TIFF's container: a header, and a chain of directories that each list one image's tags.
import io
import ./problem { Problem }

// `default` is what TIFF 6.0 says that a missing tag means.
pub table Tag       | code: u16 | default: Size? {
  width             | 256       | none
  height            | 257       | none
  bits_per_sample   | 258       | 1
  compression       | 259       | 1
  photometric       | 262       | none
  description       | 270       | none
  strip_offsets     | 273       | none
  samples_per_pixel | 277       | 1
  rows_per_strip    | 278       | 0xffff_ffff
  strip_byte_counts | 279       | none
  tile_width        | 322       | none
  sample_format     | 339       | 1
}

pub table FieldType | code: u16 | bytes: Size {
  byte              | 1         | 1
  ascii             | 2         | 1
  short             | 3         | 2
  long              | 4         | 4
  long8             | 16        | 8
}

pub table Variant | version: u16 | offset_bytes: Size | entry_count_bytes: Size {
  classic         | 42           | 4                  | 2
  big             | 43           | 8                  | 8
}

// An entry has a tag, a type, a count, and then its values or their offset.
pub fn Variant.entry_bytes(self) -> Size { 4 + 2 * @offset_bytes }

// `entries` has the bytes of an entry for each of the `codes`.
pub type Directory { codes: List<Size>, entries: List<u8>, pub readonly next_offset: Size }

pub fn Directory.has(self, tag: Tag) -> Bool { @codes.has(tag.code) }

pub type TagReader {
  file: read io.File,
  variant: Variant,
  pub readonly file_size: Size,
  pub readonly is_big_endian: Bool,
}

pub fn TagReader.new(file: io.File) -> TagReader {
  not_tiff = Problem { file: file.name, reason: "it isn't a TIFF file" }
  header = file.read_exact(0, 4) else fail not_tiff
  is_big_endian = header.starts_with("MM")
  if not is_big_endian and not header.starts_with("II") { fail not_tiff }
  version = if is_big_endian { header.load_be16(2) } else { header.load_le16(2) }
  variant = Variant.all.first_where(known => known.version == version) else fail not_tiff
  TagReader { file, variant, file_size: file.size(), is_big_endian }
}

pub fn TagReader.problem(self, reason: Str) -> Problem { Problem { file: @file.name, reason } }
pub fn TagReader.cut_short(self) -> Problem { @problem("it's cut short") }

pub fn TagReader.bad_tag(self, tag: Tag) -> Problem {
  @problem("its {tag.name} tag is missing or damaged")
}

// Tests the size first, so that a damaged count can't claim more memory than the file has bytes.
fn TagReader.read_items(self, offset: Int, count: Size, item_bytes: Size) -> List<u8> {
  if count > (@file_size - offset) / item_bytes { fail @cut_short() }
  @file.read_exact(offset, count * item_bytes) else fail @cut_short()
}

fn TagReader.decode(self, bytes: [u8]) -> Size {
  require bytes.size <= 8

  var number: u64 = 0
  for at, byte in bytes {
    place = if @is_big_endian { bytes.size - 1 - at } else { at }
    number |= u64(byte) << (8 * place)
  }

  Size.of(number) else fail @problem("it has an impossibly large size or offset")
}

fn TagReader.number_at(self, offset: Int, size: Size) -> Size {
  @decode(@read_items(offset, 1, size))
}

pub fn TagReader.first_offset(self) -> Size {
  @number_at(@variant.offset_bytes, @variant.offset_bytes)
}

pub fn TagReader.directory_at(self, offset: Size) -> Directory {
  count = @number_at(offset, @variant.entry_count_bytes)
  start = offset + @variant.entry_count_bytes
  size = count * @variant.entry_bytes()
  if size > @file_size { fail @cut_short() }
  entries = @read_items(start, size + @variant.offset_bytes, 1)
  codes = entries[..size].chunks(@variant.entry_bytes()).map(entry => @decode(entry[..2]))
  next_offset = @decode(entries[size..])
  Directory { codes, entries, next_offset }
}

fn TagReader.field(self, directory: Directory, tag: Tag) -> (FieldType, List<u8>) {
  @field_at(directory, tag, directory.codes.find_last(tag.code) else fail @bad_tag(tag))
}

fn TagReader.field_at(self, directory: Directory, tag: Tag, at: Size) -> (FieldType, List<u8>) {
  entry = directory.entries.chunk(at, @variant.entry_bytes())
  code = @decode(entry[2..4])
  field_type = FieldType.all.first_where(known => known.code == code) else fail @bad_tag(tag)
  count = @decode(entry[4..4 + @variant.offset_bytes])
  slot = entry[4 + @variant.offset_bytes..]
  if count * field_type.bytes <= slot.size {
    (field_type, copy slot[..count * field_type.bytes])
  } else {
    (field_type, @read_items(@decode(slot), count, field_type.bytes))
  }
}

// Returns what `parse` makes of each of a tag's texts, without their closing NULs. Micro-Manager,
// for one, writes two descriptions.
//
// When a tag is repeated, its last entry is the one that counts, as in `field`. So damage there
// fails, as it would in any other tag. An earlier entry is only an extra, which is used if it can
// be read, but is no reason to refuse the file.
pub fn TagReader.parse_texts<T: Owned>(
  self,
  directory: Directory,
  tag: Tag,
  parse: fn([u8]) -> T?,
) -> List<T> {
  var found = List<T>()
  last = directory.codes.find_last(tag.code)
  for at, code in directory.codes {
    if code != tag.code { continue }
    (_, bytes) = @field_at(directory, tag, at) catch Problem(damage) {
      if at == last { fail damage }
      continue
    }

    found.append(bytes.split(0).filter_map(parse))
  }

  found
}

pub fn TagReader.numbers(self, directory: Directory, tag: Tag) -> List<Size> {
  (field_type, bytes) = @field(directory, tag)
  bytes.chunks(field_type.bytes).map(item => @decode(item))
}

pub fn TagReader.number(self, directory: Directory, tag: Tag) -> Size {
  if not directory.has(tag) { return tag.default else fail @bad_tag(tag) }
  [number] = @numbers(directory, tag) else fail @bad_tag(tag)
  number
}
