// The shape of fading. Each marker may lose a part of its brightness quickly, and loses the rest
// exponentially at its own rate, so in the end their ratio drifts at the difference of those rates.
import ./least_squares { Bounds, Misfit }
import ./trend { Reading }

// A `share` of a marker's first brightness, which fades by `rate` a frame faster than the rest.
pub data QuickPart { share: F64 = 0.0, rate: F64 = 0.0 }

// The logarithm of what's left of the marker, apart from its slow fading, and the derivatives of
// that by the share and the rate.
fn QuickPart.left_at(self, elapsed: F64) -> (F64, F64, F64) {
  decay = (-@rate * elapsed).exp()
  left = 1.0 - @share * (1.0 - decay)
  (left.ln(), (decay - 1.0) / left, -elapsed * @share * decay / left)
}

// The logarithm of a resting ratio, which is `level` when no frames have elapsed.
pub data Curve {
  level: F64 = 0.0,
  drift: F64 = 0.0,
  signal: QuickPart = QuickPart {},
  reference: QuickPart = QuickPart {},
}

pub fn Curve.change_by(self, elapsed: Int) -> F64 {
  time = F64(elapsed)
  @drift * time + @signal.left_at(time).0 - @reference.left_at(time).0
}

// In standard deviations.
pub fn Curve.height_of(self, reading: Reading) -> F64 {
  (reading.level - @level - @change_by(reading.elapsed)) / reading.noise
}

// The quick parts that a fit may choose from.
pub data Limits { signal_share: F64, reference_share: F64, rate: Bounds }

// The curve near this one that fits all of the readings best.
pub fn Curve.fitted_to(self, readings: [Reading], limits: Limits) -> Curve {
  free = Bounds { low: -F64.infinity(), high: F64.infinity() }
  bounds = [
    free,
    free,
    Bounds { low: 0.0, high: limits.signal_share },
    limits.rate,
    Bounds { low: 0.0, high: limits.reference_share },
    limits.rate,
  ]
  start = [@level, @drift, @signal.share, @signal.rate, @reference.share, @reference.rate]
  curve_of(least_squares.fit(readings, start, bounds, (tried, reading) => {
    curve_of(tried).misfit(reading)
  }))
}

fn curve_of(parameters: [F64; 6]) -> Curve {
  [level, drift, signal_share, signal_rate, reference_share, reference_rate] = parameters
  Curve {
    level,
    drift,
    signal: QuickPart { share: signal_share, rate: signal_rate },
    reference: QuickPart { share: reference_share, rate: reference_rate },
  }
}

fn Curve.misfit(self, reading: Reading) -> Misfit<6> {
  time = F64(reading.elapsed)
  (signal, by_signal_share, by_signal_rate) = @signal.left_at(time)
  (reference, by_reference_share, by_reference_rate) = @reference.left_at(time)
  var gradient = [
    1.0,
    time,
    by_signal_share,
    by_signal_rate,
    -by_reference_share,
    -by_reference_rate,
  ]
  for edit slope in gradient { slope /= reading.noise }
  Misfit {
    excess: (@level + @drift * time + signal - reference - reading.level) / reading.noise,
    gradient,
  }
}
