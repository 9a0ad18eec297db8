// Fits a few parameters, each within a range, by the Levenberg-Marquardt method.

const max_steps = 60

// A step that takes less than this fraction off the sum of squares is the last.
const min_progress = 1e-4

// A parameter is fixed if its ends are equal.
pub data Bounds { low: F64, high: F64 } where low <= high

// How far a model is above one measurement, and the derivative of that by each parameter.
pub data Misfit<n> { excess: F64, gradient: [F64; n] }

// Goes downhill from `start` to a minimum of the sum of the squared misfits. That's a nearby
// minimum, and there may be a lower one elsewhere.
pub fn fit<T: Any, n>(
  measurements: [T],
  start: [F64; n],
  bounds: [Bounds; n],
  misfit: fn([F64; n], T) -> Misfit<n>,
) -> [F64; n] {
  var best = start, sums = sums_of(measurements, item => misfit(start, item)), damping = 1e-3
  for _ in 0..max_steps {
    tried = sums.step_from(best, bounds, damping)
    tried_sums = sums_of(measurements, item => misfit(tried, item))
    if tried_sums.squares <= sums.squares {
      if sums.squares - tried_sums.squares <= min_progress * sums.squares { return tried }
      best = tried
      sums = tried_sums
      damping /= 10.0
    } else {
      damping *= 10.0
    }
  }

  best
}

// The sum of squares, with half its gradient and half its approximate second derivatives.
data Sums<n> { squares: F64, gradient: [F64; n], curvature: [[F64; n]; n] }

fn sums_of<T: Any, n>(measurements: [T], misfit: fn(T) -> Misfit<n>) -> Sums<n> {
  var sums = Sums { squares: 0.0, gradient: [0.0; n], curvature: [[0.0; n]; n] }
  for item in measurements {
    Misfit { excess, gradient } = misfit(item)
    sums.squares += excess * excess
    for row in 0..n {
      sums.gradient[row] += excess * gradient[row]
      for column in 0..n {
        sums.curvature[row][column] += gradient[row] * gradient[column]
      }
    }
  }

  sums
}

// More damping makes a shorter and safer step.
fn Sums.step_from(self, from: [F64; n], bounds: [Bounds; n], damping: F64) -> [F64; n] {
  var matrix = @curvature, targets = @gradient
  for at in 0..n {
    downhill_end = if @gradient[at] > 0.0 { bounds[at].low } else { bounds[at].high }

    // A parameter stays put if it's pressed against its bound, or has no effect.
    if from[at] == downhill_end or matrix[at][at] == 0.0 {
      matrix[at] = [0.0; n]
      matrix[at][at] = 1.0
      targets[at] = 0.0
    }

    matrix[at][at] *= 1.0 + damping
  }

  var next = from
  for at, step in solve(matrix, targets) {
    next[at] = (from[at] - step).clamp(bounds[at].low, bounds[at].high)
  }

  next
}

// Gauss-Jordan elimination, which needs no pivoting for a positive definite matrix.
fn solve<n>(matrix: [[F64; n]; n], targets: [F64; n]) -> [F64; n] {
  var rows = matrix, answers = targets
  for pivot in 0..n {
    for row in 0..n {
      if row == pivot { continue }
      factor = rows[row][pivot] / rows[pivot][pivot]
      for column in pivot..n { rows[row][column] -= factor * rows[pivot][column] }
      answers[row] -= factor * answers[pivot]
    }
  }

  for at in 0..n { answers[at] /= rows[at][at] }
  answers
}
