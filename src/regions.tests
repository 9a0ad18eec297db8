table Mark | label: u16 {
  unmarked | 0
  cell     | 7
  neighbor | 8
  last     | 65_535
}

test "regions are listed by label, and a patch stops at the end of its band" {
  regions = Regions.new(List.filled(bands.band_pixels - 2, u16(0)) + [9, 9, 9, 2, 0])
  last = Position(bands.band_pixels - 1)
  expect regions.all.value == [Region { label: 2, area: 1 }, Region { label: 9, area: 3 }]
  expect regions.bands[0].patches == [Patch { region: 1, pixels: [last - 1, last] }]
  expect regions.bands[1].patches == [
    Patch { region: 1, is_last: true, pixels: [0] },
    Patch { region: 0, is_last: true, pixels: [1] },
  ]
}

test "the patches cover each marked pixel once, and no other" (marks: List<Mark>, cut: u8) {
  labels = List.filled(bands.band_pixels - Int(cut) % (marks.size + 1), u16(0))
    + marks.map(mark => mark.label)
  regions = Regions.new(labels)
  var repainted = List.filled(labels.size, u16(0))
  var owners = List<Size?>.filled(regions.slot_count, none)
  for marked in regions.bands {
    for patch in marked.patches {
      expect (owners[patch.slot] else patch.region) == patch.region
      owners[patch.slot] = if patch.is_last { none } else { patch.region }
      for at in patch.pixels {
        expect repainted[marked.band.start + at] == 0
        repainted[marked.band.start + at] = regions.all[patch.region].label
      }
    }
  }

  expect repainted == labels and owners.all(owner => owner is none)
  expect regions.all.all(region => region.area == labels.count(label => label == region.label))
}
