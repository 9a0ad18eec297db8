// A frame is handled a band of pixels at a time, which stays in the cache from one step to the
// next. Pixels are counted along the rows, and a band may end in the middle of one.

pub const band_pixels = 1 << 13

// A pixel's place in its band.
pub type Position = u16 where it < band_pixels

pub data Band { start: Size, end: Size }
  where start < end <= start + band_pixels, start % band_pixels == 0

pub fn Band.size(self) -> Size { @end - @start }

pub fn Band.nth(at: Size, area: Size) -> Band {
  require at < area.ceil_div(band_pixels)

  Band { start: at * band_pixels, end: min((at + 1) * band_pixels, area) }
}

pub fn covering(area: Size) -> List<Band> {
  List.filled_by(area.ceil_div(band_pixels), at => Band.nth(at, area))
}

expect covering(band_pixels + 1).map(band => band.size()) == [band_pixels, 1]
