import ./series { Sample }
import ./skipping { Skip }

test "a place leaves out the frames before the stretch, and those that are skipped" {
  (skips, places) = each<(List<Skip>, List<Size>)>(
    ([], [0, 2, 4]),
    ([Skip { first: 0, last: 9 }, Skip { first: 17, last: 18 }], [0, 2, 4]),
    ([Skip { first: 11, last: 11 }], [0, 1, 3]),
  )

  stretch = Stretch.new(10, 15, KeptFrames.new(20, skips))
  trace = Series.of([10, 12, 14].map(frame => Sample { frame, ratio: 1.0, uncertainty: 0.01 }))
  expect stretch.length == 5 and stretch.horizon == 10
  expect stretch.place(trace).places == places
  expect places.map(place => stretch.elapsed_at[place]) == [0, 2, 4]
}
