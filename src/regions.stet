// The marked regions, which come as an image whose pixels are region numbers, or 0 for none.
part slots

import parallel
import ./bands { Band, Position, band_pixels }

pub data Region { label: u16, area: Size }

// A region's pixels in one band, in order. `region` is a position in `Regions.all`. Its `slot` is
// shared with no other region from its first patch to its last, so few tallies are needed at once.
pub data Patch { region: Size, slot: Size = 0, is_last: Bool = false, pixels: List<Position> }

pub data MarkedBand { band: Band, patches: List<Patch> }

// Where a band has this label, in order.
pub spec fn places_of(labels: [u16], label: u16) -> [Position] {
  claim if labels.size <= band_pixels { result.size == labels.count_of(label) }

  if labels.size == 0 or labels.size > band_pixels { return [] }
  last = labels.size - 1
  places_of(labels[..last], label) + if labels[last] == label { [Position(last)] } else { [] }
}

pub spec fn pixels_of(patches: [Patch], region: Int) -> [Position] {
  patches.flat_map(patch => if patch.region == region { patch.pixels } else { [] })
}

// Whether a band's patches give each region just the pixels that have its label, once each.
pub spec fn are_true_of(patches: [Patch], labels: [u16], regions: [Region]) -> Bool {
  (every patch in patches { patch.region < regions.size and patch.pixels.size > 0 })
    and every at, region in regions { pixels_of(patches, at) == places_of(labels, region.label) }
}

pub spec fn divide(marked: [MarkedBand], labels: [u16], regions: [Region]) -> Bool {
  marked.size == labels.size.ceil_div(band_pixels) and every at, each_band in marked {
    each_band.band.start == at * band_pixels
      and each_band.band.end == min((at + 1) * band_pixels, labels.size)
      and are_true_of(each_band.patches, labels[each_band.band.start..each_band.band.end], regions)
  }
}

spec fn are_in_order(regions: [Region]) -> Bool {
  every later in 0..regions.size {
    every at in 0..later { regions[at].label < regions[later].label }
  }
}

spec fn lists(regions: [Region], label: u16) -> Bool {
  any region in regions { region.label == label }
}

// Whether there's one region for each label that's used, with its true area.
spec fn are_listed(regions: [Region], labels: [u16]) -> Bool {
  are_in_order(regions)
    and (every region in regions {
      region.label != 0 and region.area == labels.count_of(region.label) and region.area > 0
    })
    and every label in labels { label == 0 or lists(regions, label) }
}

pub type Regions {
  pub readonly labels: ProofOnly<List<u16>>,
  pub readonly all: Frozen<List<Region>>,  // In order of their labels.
  pub readonly bands: List<MarkedBand>,
  pub readonly slot_count: Size,
}
  claim are_listed(@all, @labels)
  claim divide(@bands, @labels, @all)
  // No two regions are ever added up in one slot, and each is finished by just its last patch.
  claim Progress.after_bands(@bands, @all) is some(progress)
    and progress.slot_count == @slot_count
    and progress.is_finished(@all)

pub fn Regions.new(labels: [u16]) -> Regions {
  claim result.labels == labels

  frame = bands.covering(labels.size)
  marks = parallel.map(frame, band => pixels_by_label(labels[band.start..band.end]))
  all = list_regions(marks, proof_only(labels))
  prove every at, in_band in marks {
    every label, _ in in_band {
      labels[frame[at].start..frame[at].end].has(label) and lists(all, label)
    }
  }

  var marked = parallel.filled_by(frame.size, at => {
    MarkedBand { band: frame[at], patches: patches_of(marks[at], all) }
  })

  prove divide(marked, labels, all)
  proof cover_each_area(marked, labels, all)
  spec unassigned = marked
  slot_count = assign_slots(edit marked, all)
  prove every at, each_band in marked {
    are_true_of(each_band.patches, labels[each_band.band.start..each_band.band.end], all)
  } by {
    each_band.has_same_pixels(unassigned[at])
  }

  Regions { labels: proof_only(labels), all: Frozen.of(all), bands: marked, slot_count }
}

type Marks = Map<u16, List<Position>>

spec fn are_marks_of(marks: Marks, labels: [u16]) -> Bool {
  labels.size <= band_pixels
    and (every label, pixels in marks { label != 0 and pixels.size > 0 })
    and every label: u16 {
      label == 0 or (marks.get(label) else []) == places_of(labels, label)
    }
}

fn pixels_by_label(labels: [u16]) -> Marks {
  require labels.size <= band_pixels

  claim are_marks_of(result, labels)

  var found = Map<u16, List<Position>>(), start: Size = 0
  while start < labels.size {
    invariant start <= labels.size and are_marks_of(found, labels[..start])

    label = labels[start]
    var end = start + 1
    while end < labels.size and labels[end] == label { end += 1 }
    prove every at in start..end + 1 {
      every other: u16 {
        other == label or places_of(labels[..at], other) == places_of(labels[..start], other)
      }
    }

    if label != 0 {
      edit pixels = found.get_or_insert(label, [])
      for at in start..end {
        invariant pixels == places_of(labels[..at], label) and pixels.size >= at - start

        pixels.push(Position(at))
      }
    }

    start = end
  }

  found
}

fn list_regions(marks: [Marks], labels: ProofOnly<List<u16>>) -> List<Region> {
  proved require marks.size == labels.size.ceil_div(band_pixels)
  proved require every at, in_band in marks {
    are_marks_of(in_band, labels[at * band_pixels..min((at + 1) * band_pixels, labels.size)])
  }

  claim are_listed(result, labels)

  var areas = Map<u16, Size>()
  for at, in_band in marks {
    invariant are_areas_of(areas, labels[..min(at * band_pixels, labels.size)])

    add_areas(edit areas, in_band)
  }

  unsorted = areas.map((label, area) => Region { label, area })
  prove every label in labels {
    label == 0 or (areas.has(label) and any region in unsorted { region.label == label })
  }

  unsorted.sorted_by(region => region.label)
}

spec fn are_areas_of(areas: Map<u16, Size>, labels: [u16]) -> Bool {
  (every label, area in areas { label != 0 and area > 0 }) and every label: u16 {
    label == 0 or (areas.get(label) else 0) == labels.count_of(label)
  }
}

fn add_areas(edit areas: Map<u16, Size>, marks: Marks) {
  claim every label: u16 {
    areas.has(label) == ((old areas).has(label) or marks.has(label))
      and (areas.get(label) else 0)
        == ((old areas).get(label) else 0) + (marks.get(label)?.size else 0)
  }

  for label, pixels in marks { areas.get_or_insert(label, 0) += pixels.size }
}

fn patches_of(marks: Marks, regions: [Region]) -> List<Patch> {
  proved require are_in_order(regions)
  proved require every label, pixels in marks { pixels.size > 0 and lists(regions, label) }
  claim every patch in result { patch.region < regions.size and patch.pixels.size > 0 }
  claim every at, region in regions { pixels_of(result, at) == (marks.get(region.label) else []) }

  var patches = List<Patch>()
  patches.reserve(marks.size)
  for label, pixels in marks {
    invariant every at, region in regions {
      pixels_of(patches, at)
        == if _rest.has(region.label) { [] } else { marks.get(region.label) else [] }
    }

    region = regions.partition_point(each_region => each_region.label < label)
    prove region < regions.size and regions[region].label == label
    patches.push(Patch { region, pixels })
  }

  patches
}
