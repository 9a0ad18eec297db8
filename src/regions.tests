table Mark | label: u16 {
  unmarked | 0
  cell     | 7
  neighbor | 8
  last     | 65_535
}

type Width = Int where 1 <= it <= 5

test "regions are listed by label, and a run stops at the end of its row" {
  regions = Regions.new([0, 9, 9, 9, 2, 0], 3)
  expect regions.all == [Region { label: 2, area: 1 }, Region { label: 9, area: 3 }]
  expect regions.runs_by_row[0] == [Run { region: 1, start: 1, end: 3 }]
  expect regions.runs_by_row[1]
    == [Run { region: 1, start: 0, end: 1 }, Run { region: 0, start: 1, end: 2 }]
}

test "the runs cover each marked pixel once, and no other" (marks: List<Mark>, width: Width) {
  labels = marks[..marks.size / width * width].map(mark => mark.label)
  regions = Regions.new(labels, width)
  var repainted = List.filled(labels.size, u16(0))
  for y, runs in regions.runs_by_row {
    for run in runs {
      for x in run.start..run.end {
        expect repainted[y * width + x] == 0
        repainted[y * width + x] = regions.all[run.region].label
      }
    }
  }

  expect repainted == labels
  expect regions.all.all(region => region.area == labels.count(label => label == region.label))
}
