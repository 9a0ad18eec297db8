import ./ratios { Verdict }
import ./regions { Regions }

type Label = u16 where it <= 2

data Pixel { label: Label, verdict: Verdict, ratio: u8, uncertainty: u8, reference: u8 }
  where reference > 0

fn row_of(pixels: [Pixel]) -> RatioRow {
  RatioRow {
    verdicts: pixels.map(pixel => pixel.verdict),
    ratios: pixels.map(pixel => F32(pixel.ratio)),
    uncertainties: pixels.map(pixel => F32(pixel.uncertainty)),
    references: pixels.map(pixel => F32(pixel.reference)),
  }
}

fn regions_of(pixels: [Pixel]) -> Regions {
  Regions.new(pixels.map(pixel => u16(pixel.label)), pixels.size)
}

fn points_of(row: RatioRow, marked: Regions) -> List<Point> {
  var points = List.filled(marked.all.size, Point.new())
  add_row(edit points, row, marked.runs_by_row[0])
  points
}

type Pixels = List<Pixel> where it.size > 0

test "a point weights its pixels by their reference" {
  pixels = [
    Pixel { label: 1, verdict: :usable, ratio: 1, uncertainty: 1, reference: 30 },
    Pixel { label: 2, verdict: :too_dim, ratio: 9, uncertainty: 9, reference: 1 },
    Pixel { label: 1, verdict: :saturated, ratio: 9, uncertainty: 9, reference: 99 },
    Pixel { label: 1, verdict: :usable, ratio: 5, uncertainty: 4, reference: 10 },
  ]
  points = points_of(row_of(pixels), regions_of(pixels))
  expect points[0].estimate() == Estimate { ratio: 2.0, uncertainty: 1.25 }
  expect points[1].estimate() is none
}

test "a point counts exactly its region's pixels of each kind" (pixels: Pixels) {
  marked = regions_of(pixels)
  for at, point in points_of(row_of(pixels), marked) {
    own = pixels.filter(pixel => pixel.label == marked.all[at].label)
    expect point.used == own.count(pixel => pixel.verdict is :usable)
    expect point.saturated == own.count(pixel => pixel.verdict is :saturated)
    expect point.too_dim == own.count(pixel => pixel.verdict is :too_dim)
    expect point.uncalibrated == own.count(pixel => pixel.verdict is :uncalibrated)
  }
}

test "nothing that a hidden pixel holds can change a point" (pixels: Pixels) {
  var poisoned = row_of(pixels)
  for x, pixel in pixels {
    if pixel.verdict is not :usable {
      poisoned.ratios[x] = F32.nan()
      poisoned.uncertainties[x] = F32.nan()
      poisoned.references[x] = F32.infinity()
    }
  }

  marked = regions_of(pixels)
  expect points_of(poisoned, marked) == points_of(row_of(pixels), marked)
}

test "scaling a point is the same as scaling its pixels" (pixels: Pixels) {
  var scaled = row_of(pixels)
  for x in 0..pixels.size {
    scaled.ratios[x] *= 1.5
    scaled.uncertainties[x] *= 1.5
  }

  marked = regions_of(pixels)
  var points = points_of(row_of(pixels), marked)
  for edit point in points { point.scale(1.5) }
  expect points == points_of(scaled, marked)
}
