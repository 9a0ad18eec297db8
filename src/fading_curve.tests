// The signal loses a quarter quickly, and the reference a tenth.
fn true_ratio(time: F64) -> F64 {
  signal = 0.25 * (-time / 5.0).exp() + 0.75 * (-time / 1000.0).exp()
  reference = 0.1 * (-time / 30.0).exp() + 0.9 * (-time / 300.0).exp()
  signal / reference
}

test "a curve can follow a quick part in both colors, and carries on after its readings" {
  readings = List.filled_by(200, elapsed => Reading {
    elapsed,
    level: (0.4 * true_ratio(F64(elapsed))).ln(),
    noise: 0.01,
  })

  start = Curve {
    signal: QuickPart { share: 0.1, rate: 0.1 },
    reference: QuickPart { share: 0.1, rate: 0.05 },
  }

  limits = Limits { signal_share: 0.5, reference_share: 0.5, rate: Bounds { low: 0.01, high: 1.0 } }
  curve = start.fitted_to(readings, limits)
  expect curve.change_by(0) == 0.0
  expect readings.all(reading => curve.height_of(reading).abs() < 1e-3)
  expect curve.change_by(600).is_near(true_ratio(600.0).ln(), 1e-5)
}
