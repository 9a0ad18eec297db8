import ./color_scale { Hidden }

test "no change has a hidden pixel's color" {
  expect palette.size == 256
  for hidden in Hidden.all {
    expect palette[Int(hidden)] == hidden.color and not palette[ramp_start..].has(hidden.color)
  }
}

test "changes run from blue through pale yellow to red, whatever the limit" {
  limit: MapLimit = each(0.5, 3.0, 1e-300, 1e300)
  colors = [-7.0, -1.0, -0.003, 0.0, 0.003, 1.0, 7.0].map(
    share => palette[entry_for(share * limit, limit)]
  )
  expect colors == [0, 0, 2, 2, 2, 4, 4].map(stop => blue_to_red[stop])
}

test "the legend names the stimulus and both limits" {
  stimulus = Stimulus {
    name: "tap",
    seconds: [1.0],
    before_frames: 1,
    after_frames: 1,
    map_limit: 0.00002,
  }

  picture = legend(stimulus)
  for part in [">tap: ", ">-0.00002<", ">0<", ">0.00001<", ">0.00002<", "#ffffbf"] {
    expect picture.contains(part)
  }
}
