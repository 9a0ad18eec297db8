// Reads uncompressed grayscale TIFF stacks: classic or BigTIFF, in either byte order, and the
// stacks of over 4 GB that ImageJ writes. Pixels stay on the disk until they're asked for.
import io
import ./descriptions { Descriptions }
import ./problem { Problem }
import ./tiff_tags { Directory, TagReader }

pub table Format | bytes: Size | max_count: u16? {
  unsigned8      | 1           | 255
  unsigned16     | 2           | 65_535
  float32        | 4           | none
}

pub type Side = Int where 1 <= it < 1 << 32  // TIFF's own limit.
pub data Shape { width: Side, height: Side }

pub fn Shape.area(self) -> Size { @width * @height }

pub Shape is Shown {
  fn text(self) -> Text { "{@width} x {@height}" }
}

// Some of a page's bytes, which come after `skipped` others.
data Extent { offset: Size, size: Size, skipped: Size }

data Page { shape: Shape, format: Format, extents: List<Extent> }

pub type Stack {
  file: io.File,
  is_big_endian: Bool,
  pages: List<Page>,
  pub readonly shape: Shape,
  pub readonly format: Format,
}

// Checks the whole file's layout, so that damage is found before any work is done.
pub fn open(path: Path) -> Stack {
  file = io.open(path)
  tags = TagReader.new(file)
  pages = read_pages(tags)
  first = pages.first() else fail tags.problem("it has no images")
  (shape, format, is_big_endian) = (first.shape, first.format, tags.is_big_endian)
  if pages.any(page => page.shape != shape or page.format != format) {
    fail tags.problem("its images differ in size or depth")
  }

  Stack { file, is_big_endian, pages, shape, format }
}

fn read_pages(tags: TagReader) -> List<Page> {
  first_offset = tags.first_offset()
  if first_offset == 0 { return [] }
  described = Descriptions.read(tags, tags.directory_at(first_offset))
  pages = chained_pages(tags, first_offset)
  if described.is_hyperstack(pages.size) {
    fail tags.problem("it's a hyperstack, and has to be split into single colors and planes")
  }

  images = described.image_count()
  if pages.size == 1 and images > 1 { consecutive_pages(tags, pages[0], images) } else { pages }
}

// Each page's directory has the offset of the next one's, or else 0.
fn chained_pages(tags: TagReader, first_offset: Size) -> List<Page> {
  var pages = List<Page>(), seen = Set<Int>(), offset = first_offset
  while offset != 0 {
    if seen.has(offset) { fail tags.problem("its images form a loop") }
    seen.add(offset)
    directory = tags.directory_at(offset)
    pages.push(read_page(tags, directory))
    offset = directory.next_offset
  }

  pages
}

// Past 4 GB, ImageJ describes just the first image, and the others follow it directly.
fn consecutive_pages(tags: TagReader, first: Page, count: Int) -> List<Page> {
  [extent] = first.extents else fail tags.problem("its images aren't where ImageJ puts them")
  if count > (tags.file_size - extent.offset) / extent.size { fail tags.cut_short() }
  List.filled_by(count, at => {
    Page { ..first, extents: [Extent { ..extent, offset: extent.offset + at * extent.size }] }
  })
}

fn read_page(tags: TagReader, directory: Directory) -> Page {
  format = read_format(tags, directory)
  width = Side.of(tags.number(directory, :width)) else fail tags.bad_tag(:width)
  height = Side.of(tags.number(directory, :height)) else fail tags.bad_tag(:height)
  if width > tags.file_size / format.bytes / height { fail tags.cut_short() }
  shape = Shape { width, height }
  Page { shape, format, extents: read_extents(tags, directory, shape, format) }
}

pub const uncompressed = 1
pub const black_is_zero = 1
const palette = 3  // Label images often have one. The pixels are still plain numbers.
const unsigned_samples = 1
const float_samples = 3

fn read_format(tags: TagReader, directory: Directory) -> Format {
  if tags.number(directory, :compression) != uncompressed {
    fail tags.problem("it's compressed, and has to be saved without compression")
  }

  if directory.has(:tile_width) {
    fail tags.problem("it's tiled, and has to be saved in strips")
  }

  photometric = tags.number(directory, :photometric)
  if tags.number(directory, :samples_per_pixel) != 1
      or (photometric != black_is_zero and photometric != palette) {
    fail tags.problem("it isn't grayscale with black at zero")
  }

  kind = tags.number(directory, :sample_format)
  match tags.number(directory, :bits_per_sample) {
    8 if kind == unsigned_samples => :unsigned8
    16 if kind == unsigned_samples => :unsigned16
    32 if kind == float_samples => :float32
    else => fail tags.problem("its pixels aren't unsigned 8-bit or 16-bit, or 32-bit floats")
  }
}

// Strips that touch are joined, so most pages have a single extent.
fn read_extents(
  tags: TagReader,
  directory: Directory,
  shape: Shape,
  format: Format,
) -> List<Extent> {
  strip_rows = min(tags.number(directory, :rows_per_strip), shape.height)
  if strip_rows == 0 { fail tags.bad_tag(:rows_per_strip) }
  offsets = tags.numbers(directory, :strip_offsets)
  sizes = tags.numbers(directory, :strip_byte_counts)
  if offsets.size != shape.height.ceil_div(strip_rows) { fail tags.bad_tag(:strip_offsets) }
  if sizes.size != offsets.size { fail tags.bad_tag(:strip_byte_counts) }

  var extents = List<Extent>()
  for strip, offset in offsets {
    size = min(strip_rows, shape.height - strip * strip_rows) * shape.width * format.bytes
    if sizes[strip] < size { fail tags.bad_tag(:strip_byte_counts) }
    if offset > tags.file_size - size { fail tags.cut_short() }
    if edit extents.last() is some(last) and last.offset + last.size == offset {
      last.size += size
    } else {
      extents.push(Extent {
        offset,
        size,
        skipped: strip * strip_rows * shape.width * format.bytes,
      })
    }
  }

  extents
}

pub fn Stack.page_count(self) -> Size { @pages.size }
pub fn Stack.name(self) -> Str { @file.name }
pub fn Stack.problem(self, reason: Str) -> Problem { Problem { file: @name(), reason } }
pub fn Stack.not_counts(self) -> Problem { @problem("its pixels have to be 8-bit or 16-bit") }

// Fills `bytes` from pixel `start` of a page, counting along its rows.
fn Stack.read_bytes(self, page: Size, start: Size, edit bytes: [u8]) {
  require start * @format.bytes + bytes.size <= @shape.area() * @format.bytes

  (first, extents) = (start * @format.bytes, @pages[page].extents[..])
  var done: Size = 0
  for extent in extents[extents.partition_point(part => part.skipped + part.size <= first)..] {
    if done == bytes.size { break }
    from = first + done - extent.skipped
    size = min(extent.size - from, bytes.size - done)
    if @file.read_at(extent.offset + from, edit bytes[done..done + size]) < size {
      fail @problem("it shrank while it was being read")
    }

    done += size
  }
}

// Fills `words` with the counts from pixel `start` of a page, in two little-endian bytes each.
// That's how most cameras save them, so they're usually used just as they're read.
pub fn Stack.read_words(self, page: Size, start: Size, edit words: [u8]) {
  match @format {
    :unsigned8 => {
      var bytes = List.filled(words.size / 2, u8(0))
      @read_bytes(page, start, edit bytes)
      widen(bytes, edit words)
    }
    :unsigned16 => {
      @read_bytes(page, start, edit words)
      if @is_big_endian { swap_pairs(edit words) }
    }
    :float32 => fail @not_counts()
  }
}

simd fn widen(bytes: [u8], edit words: [u8]) {
  require words.size == 2 * bytes.size

  for at, byte in bytes { words.store_le16(2 * at, byte) }
}

simd fn swap_pairs(edit words: [u8]) {
  for at in 0..words.size / 2 {
    words.store_le16(2 * at, words.load_le16(2 * at).swap_bytes())
  }
}

// Returns pixels start..end of a page of whole numbers.
pub fn Stack.read_counts(self, page: Size, start: Size, end: Size) -> List<u16> {
  var words = List.filled(2 * (end - start), u8(0))
  @read_words(page, start, edit words)
  words.load_le16s(count => count)
}

// Returns pixels start..end of a page of any format.
pub fn Stack.read_values(self, page: Size, start: Size, end: Size) -> List<F32> {
  if @format is not :float32 {
    return @read_counts(page, start, end).map(count => F32(count))
  }

  var bytes = List.filled(4 * (end - start), u8(0))
  @read_bytes(page, start, edit bytes)
  bytes.load_le32s(bits => F32.from_bits(if @is_big_endian { bits.swap_bytes() } else { bits }))
}
