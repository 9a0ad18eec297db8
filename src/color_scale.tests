test "no ratio has a hidden pixel's color" {
  expect palette.size == 256 and palette[ramp_start] == stops[0] and palette[255] == stops[8]
  for hidden in Hidden.all { expect palette.count(color => color == hidden.color) == 1 }
}

test "ratios climb the ramp, and stop at its ends" {
  var row = RatioRow.new(8), pixels = [u8(0); 8]
  row.ratios[..].copy_from([-5.0, 1.0, 2.0, 3.0, 1e30, 2.0, 2.0, F32.nan()])
  row.verdicts[..5].fill(:usable)
  row.verdicts[5..].copy_from([:too_dim, :saturated, :uncalibrated])
  Scale { low: 1.0, high: 3.0 }.paint(row, edit pixels)
  expect pixels == [3, 3, 129, 255, 255, 0, 1, 2]
}

test "a scale covers the peaks, and leaves room above a quiet recording" {
  expect Scale.covering([1.0, 1.0, 1.0, 5.0, 5.0]).high == 5.0
  expect Scale.covering([1.0, 1.1, 0.9]).high == 2.0
  expect Scale.covering([]).high == 1.0 and Scale.covering([-1.0]).high == 1.0
}

test "the legend names both ends" {
  legend = Scale { low: 0.5, high: 2.25 }.legend()
  expect legend.contains(">0.5<") and legend.contains(">2.25<") and legend.contains("#fde725")
}
