// Writes a 16-bit grayscale stack as a classic TIFF, which has to be under 4 GB.
import ./tiff { Shape }
import ./tiff_tags { FieldType, Tag, Variant }

const header_bytes = 8

// Each page is its pixels and then its directory. `page` makes the pixels, and `add` gets the file
// a piece at a time.
pub fn write<E>(
  shape: Shape,
  page_count: Size,
  page: fn(Size) -> List<u16>,
  add: fn([u8]) fails E,
) {
  require page_count > 0

  pixel_bytes = 2 * shape.area()
  page_bytes = pixel_bytes + directory(shape, 0, 0).size
  add(concat([
    "II",
    Variant.classic.version.le_bytes(),
    u32(header_bytes + pixel_bytes).le_bytes(),
  ]))
  for index in 0..page_count {
    start = header_bytes + index * page_bytes
    next = if index + 1 < page_count { start + page_bytes + pixel_bytes } else { 0 }
    var bytes = List<u8>()
    for count in page(index) { bytes.put_le16(count) }
    add(bytes + directory(shape, start, next))
  }
}

fn directory(shape: Shape, pixels_offset: Int, next_offset: Int) -> List<u8> {
  fields: List<(Tag, FieldType, Int)> = [
    (:width, :long, shape.width),
    (:height, :long, shape.height),
    (:bits_per_sample, :short, 16),
    (:compression, :short, tiff.uncompressed),
    (:photometric, :short, tiff.black_is_zero),
    (:strip_offsets, :long, pixels_offset),
    (:rows_per_strip, :long, shape.height),
    (:strip_byte_counts, :long, 2 * shape.area()),
  ]

  var bytes = List<u8>()
  bytes.put_le16(u16(fields.size))
  for (tag, field_type, value) in fields {
    bytes.put_le16(tag.code)
    bytes.put_le16(field_type.code)
    bytes.put_le32(1)
    bytes.put_le32(u32(value))
  }

  bytes.put_le32(u32(next_offset))
  bytes
}
