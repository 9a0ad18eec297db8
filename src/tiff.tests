import system { FakeDisk }
import ./fixtures

with Fs, Disk, FileInfo, FileControl = FakeDisk.new()

type Small = Int where 1 <= it <= 4

data Layout {
  is_big_endian: Bool = false,
  is_bigtiff: Bool = false,
  format: Format = :unsigned16,
  width: Small = 3,
  height: Small = 3,
  pages: Small = 2,
  strip_rows: Small = 2,
  has_gaps: Bool = false,
}

fn Layout.pixel(self, page: Int, at: Int) -> Int {
  20 * page + at + if @format is :unsigned8 { 100 } else { 50_000 }
}

fn Layout.encode(self, number: Int, size: Int) -> List<u8> {
  bytes = copy u64(number).le_bytes()[..size]
  if @is_big_endian { bytes.reversed() } else { bytes }
}

// Builds a file from the TIFF and BigTIFF specifications' own numbers. `changes` replace or add
// tags.
fn Layout.file(self, changes: [(Int, Int)] = [], description: Str = "") -> List<u8> {
  word = if @is_bigtiff { 8 } else { 4 }
  var file = concat([if @is_big_endian { "MM" } else { "II" }, @encode(42 + Int(@is_bigtiff), 2)])
  if @is_bigtiff { file += @encode(8, 2) + [0, 0] }
  var link = file.size
  file += @encode(0, word)
  for page in 0..@pages {
    var offsets = List<Int>(), sizes = List<Int>()
    for top in 0..@height by @strip_rows {
      start = file.size
      for at in top * @width..min(top + @strip_rows, @height) * @width {
        value = @pixel(page, at)
        file += @encode(
          if @format is :float32 { Int(F32(value).bits()) } else { value },
          @format.bytes,
        )
      }

      offsets.push(start)
      sizes.push(file.size - start)
      if @has_gaps { file += [0xee, 0xee] }
    }

    // Each tag has a type, the size of an item, and its items.
    var fields = Map<Int, (Int, Int, List<Int>)>()
    fields[270] = (2, 1, description.bytes.map(byte => Int(byte)))
    fields[273] = (if @is_bigtiff { 16 } else { 4 }, word, offsets)
    fields[279] = (4, 4, sizes)
    var shorts: List<(Int, Int)> = [
      (256, @width),
      (257, @height),
      (258, 8 * @format.bytes),
      (262, 1),
      (278, @strip_rows),
    ]
    if @format is :float32 { shorts.push((339, 3)) }
    for (code, value) in shorts + changes { fields[code] = (3, 2, [value]) }

    var directory = @encode(fields.size, if @is_bigtiff { 8 } else { 2 })
    for code, (kind, size, items) in fields {
      bytes = items.flat_map(item => @encode(item, size))
      directory += @encode(code, 2) + @encode(kind, 2) + @encode(items.size, word)
      if bytes.size <= word {
        directory += bytes + @encode(0, word - bytes.size)
      } else {
        directory += @encode(file.size, word)
        file += bytes
      }
    }

    start = @encode(file.size, word)
    file[link..link + word].copy_from(start)
    link = file.size + directory.size
    file += directory + @encode(0, word)
  }

  file
}

fn opened(bytes: [u8]) -> Stack {
  io.save("stack.tif", bytes)
  open("stack.tif")
}

fn refusal(bytes: [u8]) -> Text {
  _ = opened(bytes) catch Problem(found) { return found.reason }
  "accepted"
}

test "any part of any page reads back, in every layout" (layout: Layout, cuts: (u8, u8)) {
  stack = opened(layout.file())
  expect stack.shape == Shape { width: layout.width, height: layout.height }
  expect stack.page_count() == layout.pages
  area = layout.width * layout.height
  end = Int(cuts.0) % (area + 1)
  start = Int(cuts.1) % (end + 1)
  for page in 0..layout.pages {
    pixels = List.filled_by(area, at => u16(layout.pixel(page, at)))
    expect stack.read_values(page, 0, area) == pixels.map(pixel => F32(pixel))
    expect stack.read_values(page, start, end) == pixels[start..end].map(pixel => F32(pixel))
    if layout.format is not :float32 {
      expect stack.read_counts(page, start, end) == pixels[start..end]
    }
  }
}

test "an ImageJ stack with one directory has all of its images" {
  layout = Layout { width: 1, height: 1, pages: 1, has_gaps: true }
  stack = opened(layout.file(description: "ImageJ=1.54\nimages=2\nframes=2\n"))
  expect stack.page_count() == 2 and stack.read_counts(1, 0, 1) == [0xeeee]
  expect refusal(layout.file(description: "ImageJ=1.54\nimages=999\n")) == "it's cut short"
}

test "what would be misread is refused" {
  layout = Layout {}
  expect refusal("not an image") == "it isn't a TIFF file"
  expect refusal(['I', 'I', 42, 0, 0, 0, 0, 0]) == "it has no images"
  expect refusal(layout.file([(259, 5)])).contains("compressed")
  expect refusal(layout.file([(322, 16)])).contains("tiled")
  expect refusal(layout.file([(277, 3)])).contains("grayscale")
  expect refusal(layout.file([(262, 0)])).contains("grayscale")
  expect refusal(layout.file([(339, 2)])).contains("unsigned")
  expect refusal(layout.file([(258, 12)])).contains("unsigned")
  expect refusal(layout.file([(256, 0)])).contains("width")
  expect refusal(layout.file([(256, 4)])).contains("strip_byte_counts")
  expect refusal(layout.file([(256, 60_000)])) == "it's cut short"
  expect refusal(layout.file([(257, 5)])).contains("strip_offsets")
  expect refusal(layout.file([(278, 0)])).contains("rows_per_strip")
  expect refusal(layout.file(description: "ImageJ=1\nchannels=2\n")).contains("hyperstack")
  expect refusal(layout.file(description: "ImageJ=1\nslices=2\nframes=2\n")).contains("hyperstack")
}

// Ways to write the same OME description. `has_decoys` adds sizes that aren't its first image's.
data Spelling {
  has_prolog: Bool,
  has_prefixes: Bool,
  has_single_quotes: Bool,
  has_spaces: Bool,
  has_decoys: Bool,
  is_reversed: Bool,
}

fn Spelling.ome(self, colors: Int, planes: Int, times: Int) -> Text {
  prefix = if @has_prefixes { "ome:" } else { "" }
  (quote, other_quote) = if @has_single_quotes { ("'", `"`) } else { (`"`, "'") }
  space = if @has_spaces { "\r\n\t " } else { "" }
  decoy = if @has_decoys {
    [("SizeC", 3 - min(colors, 2)), ("SizeZ", 3 - min(planes, 2)), ("SizeT", times + 1)]
      .map(((name, size)) => " {name}={other_quote}{size}{other_quote}")
      .join("")
  } else {
    ""
  }

  var attributes: List<(Text, Text)> = [
    ("ID", "/>{decoy}"),
    ("PhysicalSizeZ", "3"),
    ("SizeC", "{colors}"),
    ("SizeT", "{times}"),
    ("SizeZ", "{planes}"),
  ]
  if @is_reversed { attributes.reverse() }
  pixels = attributes.map(((name, value)) => "{name}{space}={space}{quote}{value}{quote}")
  other = "<{prefix}Pixels{decoy}/>"
  [
    if @has_prolog { "<?xml version='1.0'?>{space}<!-- > {other} -->" } else { "" },
    "<{prefix}OME{space}><Image><Description><![CDATA[ > {other} ]]></Description>",
    "<{prefix}PixelsNote{decoy}/>",
    "<{prefix}Pixels{space} {pixels.join(" " + space)}{space}><TiffData/></{prefix}Pixels>",
    "</Image><Image>{other}</Image></{prefix}OME>",
  ].join(space)
}

fn verdict_on(page_count: Size, descriptions: [Text]) -> Text {
  var file = fixtures.stack(1, List.filled(page_count, [u16(0)]))
  for description in descriptions { file = fixtures.described(file, description) }
  refusal(file)
}

const hyperstack = "it's a hyperstack, and has to be split into single colors and planes"

// A single time point's planes pass for frames, since programs often save a series that way. Some
// also add a description of their own beside OME's.
test "an OME stack is read just when its pages can be one series" (
  spelling: Spelling,
  colors: Small,
  planes: Small,
  times: Small,
) {
  ome = spelling.ome(colors, planes, times)
  whole = colors * planes * times
  is_one_series = whole == times or whole == planes
  arrangements: List<List<Text>> = [[ome], [ome, `{"shape": [1, 1]}`], ["ImageJ=1.54\n", ome]]
  for descriptions in arrangements {
    for pages in [1, times] { expect verdict_on(pages, descriptions) == "accepted" }
    for pages in [times + 1, whole].filter(count => times < count <= whole) {
      expect verdict_on(pages, descriptions) == if is_one_series { "accepted" } else { hyperstack }
    }
  }
}

test "a description that isn't OME's, or whose sizes can't be read, changes nothing" {
  ome = fixtures.ome_description(2, 3, 4)
  expect verdict_on(24, [ome]) == hyperstack
  for description in [
    ome.replace("OME", "HOME"),
    ome.replace("Pixels", "Voxels"),
    ome.replace(`SizeT="4"`, ""),
    ome.replace(`SizeT="4"`, "SizeT=4"),
    "ImageJ=1.54\nsource={ome}",
  ] {
    expect verdict_on(24, [description]) == "accepted"
  }

  for size in [`"2"`, `"3"`, `"4"`] {
    for unreadable in [`""`, `"two"`, `"2.5"`, `"0"`, `"-2"`] {
      expect verdict_on(24, [ome.replace(size, unreadable)]) == "accepted"
    }
  }

  pixels_end = ome.find_bytes("><TiffData") else panic("it has one")
  for size in 0..pixels_end { expect verdict_on(24, [ome[..size]]) == "accepted" }
}

// Ways to end an ImageJ description, before TIFF's closing NUL.
table Ending | text: Str {
  bare       | ""
  newline    | "\n"
  windows    | "\r\n"
  spaces     | "  "
  nuls       | "\u{0}\u{0}"
}

// What other programs may add beside it. ImageJ's keys mean nothing in their descriptions.
table Neighbor | text: Str {
  shape        | `{"shape": [1, 1]}`
  lookalike    | "Note=1\nimages=3\nchannels=2\n"
  no_counts    | "ImageJ=1.54\n"
  empty        | ""
}

test "ImageJ's counts hold however its description ends, and whatever is beside it" (
  colors: Small,
  planes: Small,
  times: Small,
  last_line: Small,
  ending: Ending,
  before: List<Neighbor>,
  after: List<Neighbor>,
) {
  images = colors * planes * times
  var lines = ["images={images}", "channels={colors}", "slices={planes}", "frames={times}"]
  lines.swap(last_line - 1, 3)
  pages = List.filled_by(images, page => List.filled(1, u16(page)))
  var file = each(fixtures.stack(1, pages), fixtures.large_stack(1, pages))
  for neighbor in before { file = fixtures.described(file, neighbor.text) }
  file = fixtures.described(file, "ImageJ=1.54\n{lines.join("\n")}{ending.text}")
  for neighbor in after { file = fixtures.described(file, neighbor.text) }

  if images == times or images == planes {
    stack = opened(file)
    expect List.filled_by(stack.page_count(), page => stack.read_counts(page, 0, 1)) == pages
  } else {
    expect refusal(file) == hyperstack
  }
}

test "one tag may hold several descriptions" {
  expect verdict_on(2, ["\{}\u{0}ImageJ=1.54\nchannels=2\u{0}\{}"]) == hyperstack
}

test "a damaged description is refused, unless another follows it" {
  var file = fixtures.described(fixtures.stack(1, [[0]]), "ImageJ=1.54\n")
  file.store_le32(file.size - 8, 0xffff)
  expect refusal(file) == "it's cut short"
  expect refusal(fixtures.described(file, "ImageJ=1.54\n")) == "accepted"
}

test "a file that shrinks once it's open fails, and gives no made-up pixels" {
  stack = opened(Layout {}.file())
  io.open_to_write("stack.tif").resize(12)
  expect stack.read_counts(1, 0, 9) fails Problem { .. }
}

test "directories that form a loop are refused" {
  var file = Layout {}.file()
  file.store_le32(file.size - 4, file.load_le32(4))
  expect refusal(file) == "its images form a loop"
}

test "a file that's cut short anywhere is refused" {
  file = Layout { is_bigtiff: each(false, true) }.file()
  for size in 0..file.size { expect refusal(file[..size]) != "accepted" }
}

test "a damaged file is refused, or can be read in full" (layout: Layout, at: u16, byte: u8) {
  var file = layout.file()
  file[Int(at) % file.size] = byte
  stack = opened(file) catch Problem(_) { return }
  for page in 0..stack.page_count() {
    expect stack.read_values(page, 0, stack.shape.area()).size == stack.shape.area()
  }
}
