// The marked regions, which come as an image whose pixels are region numbers, or 0 for none.
import parallel
import ./bands { Band, Position }

pub data Region { label: u16, area: Size }

// A region's pixels in one band, in order. `region` is a position in `Regions.all`. Its `slot` is
// shared with no other region from its first patch to its last, so few tallies are needed at once.
pub data Patch { region: Size, slot: Size = 0, is_last: Bool = false, pixels: List<Position> }

pub data MarkedBand { band: Band, patches: List<Patch> }

pub type Regions {
  pub readonly all: Frozen<List<Region>>,  // In order of their labels.
  pub readonly bands: List<MarkedBand>,
  pub readonly slot_count: Size,
}

pub fn Regions.new(labels: [u16]) -> Regions {
  frame = bands.covering(labels.size)
  marks = parallel.map(frame, band => pixels_by_label(labels[band.start..band.end]))
  var areas = Map<u16, Int>()
  for in_band in marks {
    for label, pixels in in_band { areas.get_or_insert(label, 0) += pixels.size }
  }

  all = areas.map((label, area) => Region { label, area }).sorted_by(region => region.label)
  var marked = parallel.filled_by(frame.size, at => {
    patches = marks[at].map((label, pixels) => {
      Patch { region: all.partition_point(region => region.label < label), pixels }
    })

    MarkedBand { band: frame[at], patches }
  })

  slot_count = assign_slots(edit marked, all)
  Regions { all: Frozen.of(all), bands: marked, slot_count }
}

fn pixels_by_label(labels: [u16]) -> Map<u16, List<Position>> {
  var found = Map<u16, List<Position>>(), start = 0
  for run in labels.chunks_by(label => label) {
    if run[0] != 0 {
      edit pixels = found.get_or_insert(run[0], [])
      for at in start..start + run.size { pixels.push(Position(at)) }
    }

    start += run.size
  }

  found
}

// Returns how many slots it took.
fn assign_slots(edit marked: [MarkedBand], regions: [Region]) -> Size {
  var pixels_seen = List.filled(regions.size, 0), slots = List.filled(regions.size, Size(0))
  var free = List<Size>(), count: Size = 0
  for edit in_band in marked {
    for edit patch in in_band.patches {
      if pixels_seen[patch.region] == 0 { slots[patch.region] = free.pop() else count }
      pixels_seen[patch.region] += patch.pixels.size
      patch.slot = slots[patch.region]
      patch.is_last = pixels_seen[patch.region] == regions[patch.region].area
      count = max(count, patch.slot + 1)
      if patch.is_last { free.push(patch.slot) }
    }
  }

  count
}
