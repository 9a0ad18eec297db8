// Compares the saved traces and pictures with what each pixel should have been taken for.
import /src/fixtures { Truth }
import ./results { PointRow, saved_points }

pub fn expect_true_traces(labels: [u16], truths: [List<Truth>], gain_per_frame: F64) {
  points = saved_points()
  expect points.size == truths.size * Set.of(labels).count(label => label != 0)
  left_out = fixtures.left_out(truths, labels)
  for point in points {
    var kept = List<Truth>(), faded = List<Truth>()
    for at, label in labels {
      if label != point.region { continue }
      if left_out[at] {
        faded.push(truths[point.frame][at])
      } else {
        kept.push(truths[point.frame][at])
      }
    }

    expect_true_point(point, kept, faded, (gain_per_frame * F64(point.frame)).exp())
  }
}

fn expect_true_point(point: PointRow, kept: [Truth], faded: [Truth], unfading: F64) {
  pixels = kept + faded
  expect point.pixels_used == kept.count(truth => truth is :usable(_, _))
  expect point.pixels_faded == faded.count(truth => truth is :usable(_, _))
  expect point.pixels_saturated == pixels.count(truth => truth is :saturated)
  expect point.pixels_too_dim == pixels.count(truth => truth is :too_dim)
  expect point.pixels_uncalibrated == pixels.count(truth => truth is :uncalibrated)
  var signals = 0.0, references = 0.0
  for truth in kept {
    :usable(signal, reference) = truth else continue
    signals += signal
    references += reference
  }

  expect (point.ratio is none) == (point.pixels_used == 0)
  if point.ratio is some(ratio) {
    expect ratio.is_near(unfading * signals / references, 1e-6 * ratio)
  }
}

// The scale runs from 0 to 4.
pub fn expect_true_picture(entries: [u8], pixels: [Truth], unfading: F64) {
  expect entries.size == pixels.size
  for at, entry in entries {
    match pixels[at] {
      :too_dim => expect entry == 0
      :saturated => expect entry == 1
      :uncalibrated => expect entry == 2
      :usable(signal, reference) => {
        step = min(unfading * signal / reference / 4.0 * 253.0, 252.0)
        expect entry >= 3 and (F64(entry) - 2.5).is_near(step, 0.501)
      }
    }
  }
}
