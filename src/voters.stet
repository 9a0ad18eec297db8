// Decides which regions get a say in a fit of fading, which goes by what most of them do.
//
// A region gets none if it's:
// - faint, which means that camera noise has biased its ratio, unless the others can't be fitted to
// - measured in too few frames
// - noisy, which means that it scatters far more than the best region, and too few are like it.
//
// A region is never called dim. That's only said of a pixel whose reference is under its limit.
import parallel
import ./noisiness { Quality }
import ./stretch { PlacedTrace }
import ./survey { Bins }
import ./trend { Row }

// A quick part may be over after the first of this many equal parts of the fitted stretch.
const opening_parts = 20

// The regions that the voters are chosen from, in the order that a fit tries them.
pub type Pool = without_faint | with_faint

// Why a fit may be wrong.
pub type Doubt = few_regions(fitted: Size) | faint_regions

// `rows` has one for each voter that's measured in enough bins.
pub data Voters { regions: List<Size> = [], rows: List<Row> = [], doubt: Doubt? = none }

// `are_faint` has an item for each region. Returns none unless some region of the pool is measured
// widely enough to fit to.
pub fn Voters.choose(
  pool: Pool,
  are_faint: [Bool],
  bins: Bins,
  trace_of: pure fn(Size) -> PlacedTrace,
) -> Voters? {
  members = List
    .filled_by(are_faint.size, at => Size(at))
    .filter(region => pool is :with_faint or not are_faint[region])

  var candidates = List<Candidate>()
  for found in take parallel.map(members, region => Candidate.new(region, trace_of(region), bins)) {
    if take found is some(candidate) { candidates.push(candidate) }
  }

  if not candidates.any(candidate => candidate.is_spread) { return none }
  limit = noisiness.noise_limit(candidates.map(candidate => candidate.quality))
  var voters = Voters {}, noisy_count: Size = 0
  for candidate in take candidates {
    if candidate.quality.noise > limit {
      noisy_count += 1
    } else {
      voters.regions.push(candidate.region)
      if take candidate.row is some(row) { voters.rows.push(row) }
    }
  }

  voters.doubt = pool.doubt(members.size - noisy_count, are_faint.size)
  voters
}

// `fitted` counts the regions that weren't left out as faint or noisy.
fn Pool.doubt(self, fitted: Size, region_count: Size) -> Doubt? {
  match self {
    :without_faint if 2 * fitted < region_count => some(Doubt.few_regions(fitted))
    :without_faint => none
    :with_faint => some(Doubt.faint_regions)
  }
}

// What a first pass finds in a region that has enough samples.
data Candidate { region: Size, is_spread: Bool, quality: Quality, row: Row? }

fn Candidate.new(region: Size, trace: PlacedTrace, bins: Bins) -> Candidate? {
  if trace.size() < survey.min_samples { return none }
  condensed = bins.condense(trace)
  is_spread = survey.can_predict(bins.evenly_spaced(condensed), bins.stretch.horizon)
  is_early = trace.places[0] * opening_parts < bins.stretch.place_count()
  quality = Quality.new(trace, is_spread and is_early)
  Candidate { region, is_spread, quality, row: Row.of(condensed, bins) }
}
