// The marked regions, which come as an image whose pixels are region numbers, or 0 for none.

pub data Region { label: u16, area: Int }

// Adjacent pixels of one row that are in one region. `region` is a position in `Regions.all`.
pub data Run { region: Size, start: Size, end: Size } where start < end

pub type Regions {
  pub readonly all: List<Region>,  // In order of their labels.
  pub readonly runs_by_row: List<List<Run>>,
}

pub fn Regions.new(labels: [u16], width: Size) -> Regions {
  require width > 0, labels.size % width == 0

  var areas = Map<u16, Int>()
  for label in labels {
    if label != 0 { areas.increment(label) }
  }

  all = areas.map((label, area) => Region { label, area }).sorted_by(region => region.label)
  Regions { all, runs_by_row: labels.chunks(width).map(row => runs_of(row, all)) }
}

fn runs_of(row: [u16], regions: [Region]) -> List<Run> {
  var runs = List<Run>(), start: Size = 0
  for stretch in row.chunks_by(label => label) {
    end = start + stretch.size
    if stretch[0] != 0 {
      runs.push(Run {
        region: regions.partition_point(region => region.label < stretch[0]),
        start,
        end,
      })
    }

    start = end
  }

  runs
}
