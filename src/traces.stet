// Adds up a region's pixels in one frame, to give one point of its trace.
import ./ratios { RatioRow }
import ./regions { Run }

pub data Estimate { ratio: F64, uncertainty: F64 }

// Each ratio is weighted by its reference, so a region's ratio is its total signal over its total
// reference. A plain mean of ratios is biased upward by dim pixels, and more so as they fade.
type Sums { reference: F64 = 0.0, signal: F64 = 0.0, variance: F64 = 0.0 }

inline fn Sums.plus(self, row: RatioRow, x: Size) -> Sums {
  require x < row.verdicts.size

  weight = F64(row.references[x])
  deviation = weight * F64(row.uncertainties[x])
  Sums {
    reference: @reference + weight,
    signal: @signal + weight * F64(row.ratios[x]),
    variance: @variance + deviation * deviation,
  }
}

// One region in one frame: how many pixels were used, and how many were left out for each reason.
pub type Point {
  pub readonly used: Int = 0,
  pub readonly saturated: Int = 0,
  pub readonly too_dim: Int = 0,
  pub readonly uncalibrated: Int = 0,
  sums: Sums = Sums {},
}

pub fn Point.new() -> Point { Point {} }

pub fn Point.pixel_count(self) -> Int { @used + @saturated + @too_dim + @uncalibrated }

pub fn Point.estimate(self) -> Estimate? {
  claim (result is none) == (@used == 0)

  if @used == 0 { return none }
  Estimate {
    ratio: @sums.signal / @sums.reference,
    uncertainty: @sums.variance.sqrt() / @sums.reference,
  }
}

// Multiplies the ratio and its uncertainty, as if each pixel's had been.
pub fn Point.scale(edit self, factor: F64) {
  @sums.signal *= factor
  @sums.variance *= factor * factor
}

spec fn usable_count(row: RatioRow, run: Run) -> Int {
  if run.end > row.verdicts.size { return 0 }
  row.verdicts[run.start..run.end].count(verdict => verdict == :usable)
}

// What the sums become when just the usable pixels of start..end are added.
spec fn plus_usable(sums: Sums, row: RatioRow, start: Size, end: Int) -> Sums {
  if end <= start or end > row.verdicts.size { return sums }
  before = plus_usable(sums, row, start, end - 1)
  if row.verdicts[end - 1] == :usable { before.plus(row, end - 1) } else { before }
}

// This is the only way for a pixel to reach a trace.
fn Point.add_run(edit self, row: RatioRow, run: Run) {
  require run.end <= row.verdicts.size

  claim identical(@sums, plus_usable(old @sums, row, run.start, run.end))
  claim @used == old @used + usable_count(row, run)
  claim @used + @saturated + @too_dim + @uncalibrated
    == old (@used + @saturated + @too_dim + @uncalibrated) + run.end - run.start

  for x in run.start..run.end {
    match row.verdicts[x] {
      :usable => {
        @used += 1
        @sums = @sums.plus(row, x)
      }
      :saturated => @saturated += 1
      :too_dim => @too_dim += 1
      :uncalibrated => @uncalibrated += 1
    }
  }
}

// Adds a row's pixels to the points of the regions that they're in.
pub fn add_row(edit points: [Point], row: RatioRow, runs: [Run]) {
  claim every region in 0..points.size {
    points[region].used
      == (old points)[region].used
        + runs.sum(run => if run.region == region { usable_count(row, run) } else { 0 })
  }

  for run in runs { points[run.region].add_run(row, run) }
}
