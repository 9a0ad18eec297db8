const wide = Bounds { low: 0.0, high: 100.0 }

// Fits a height and a rate to 3 exp(-0.5 x).
fn fit_decay(start: [F64; 2], rate_bounds: Bounds) -> [F64; 2] {
  fit([0.0, 1.0, 2.0, 4.0, 8.0], start, [wide, rate_bounds], (parameters, x) => {
    [height, rate] = parameters
    decay = (-rate * x).exp()
    Misfit {
      excess: height * decay - 3.0 * (-0.5 * x).exp(),
      gradient: [decay, -x * height * decay],
    }
  })
}

test "a decay is found from far off, even where its rate has no effect at first" {
  [height, rate] = fit_decay([each(0.0, 20.0), each(0.01, 3.0)], wide)
  expect height.is_near(3.0, 1e-6) and rate.is_near(0.5, 1e-6)
}

test "a parameter stops at its bound, and the others make the best of it" {
  [height, rate] = fit_decay([1.0, 1.0], Bounds { low: 1.0, high: each(1.0, 5.0) })
  expect rate == 1.0 and height.is_near(3.3156, 1e-3)
}

expect solve([[2.0, 1.0], [1.0, 2.5]], [4.0, 6.0]) == [1.0, 2.0]
