// Decides when a proportional path starts afresh, and doesn't carry on from the last frozen step.
//
// Say that step's ratio is some gap above the open steps' overall ratio. A path that carries on
// from it gives the early steps too much, and so ends below that ratio. The gap there is the first
// one times (the sum of the shares) / (the sum of their squares) - 1. Publishing hands that gap to
// the next period, so it has to shrink each time, or the figures swing ever further.

import ./running_sum { RunningSum }
import ./scaling { Scale }

// So at most 3/4 of a gap is handed on.
const limit = 1.75

// This covers rounding in the readings, in their sums, and in the products of those.
const doubt = 8.0 * F64.epsilon()

// Takes the open steps' readings, which are positive. A step's share is the sum of the readings
// from it on, over the sum of them all. Returns false if floats can't tell.
pub fn is_needed(readings: [F64]) -> Bool {
  require not readings.is_empty()

  // Unscaled, the squares below could overflow or underflow.
  scale = Scale.suiting(readings)
  var onward = RunningSum(), sums = RunningSum(), squares = RunningSum()
  for reading in reverse readings {
    onward.add(scale.measure(reading))
    sums.add(onward.value())
    squares.add(onward.value() * onward.value())
  }

  sums.value() * onward.value() > limit * (1.0 + doubt) * squares.value()
}
