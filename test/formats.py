"""Writes TIFFs and reads PNGs for the scripts, sharing no code with the program."""
import struct
import zlib


def write_tiff(path, width, pages, code="H", repeats=1):
    """Writes a big-endian BigTIFF. `code` is struct's letter for a pixel."""
    packed = [struct.pack(f">{len(page)}{code}", *page) for page in pages] * repeats
    with open(path, "wb") as file:
        file.write(b"MM" + struct.pack(">HHH", 43, 8, 0))
        for pixels in packed:
            start = file.tell() + 8
            tags = {
                256: width,
                257: len(pages[0]) // width,
                258: 8 * struct.calcsize(code),
                262: 1,
                273: start,
                279: len(pixels),
                339: 3 if code == "f" else 1,
            }
            file.write(struct.pack(">Q", start + len(pixels)))
            file.write(pixels)
            file.write(struct.pack(">Q", len(tags)))
            for tag, value in tags.items():
                file.write(struct.pack(">HHQQ", tag, 16, 1, value))
        file.write(bytes(8))


def read_indexed_png(path):
    """Returns the palette of an unfiltered PNG, and each pixel's place in it."""
    with open(path, "rb") as file:
        assert file.read(8) == b"\x89PNG\r\n\x1a\n"
        chunks = {}
        while size := file.read(4):
            named = file.read(4 + int.from_bytes(size, "big"))
            assert int.from_bytes(file.read(4), "big") == zlib.crc32(named)
            chunks[named[:4]] = chunks.get(named[:4], b"") + named[4:]

    assert list(chunks) == [b"IHDR", b"PLTE", b"IDAT", b"IEND"]
    width, height, kind = struct.unpack(">II5s", chunks[b"IHDR"])
    assert kind == bytes([8, 3, 0, 0, 0])
    pixels = bytearray(zlib.decompress(chunks[b"IDAT"]))
    assert len(pixels) == (width + 1) * height and not any(pixels[:: width + 1])
    del pixels[:: width + 1]
    return list(struct.iter_unpack("3B", chunks[b"PLTE"])), pixels


def read_png(path):
    """Returns the color of each pixel."""
    palette, pixels = read_indexed_png(path)
    return [palette[index] for index in pixels]
