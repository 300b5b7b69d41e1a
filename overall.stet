// Spreads one period's whole total evenly, or at one ratio to the indicator, or at one difference
// from it. Both ends of a path use that: starting.stet for the steady value, and provisional.stet
// after a period that's partly frozen.

import math { ExactSum }
import ./decimals { error_in }
import ./estimates { Estimate }
import ./scaling { Ratio, Scale }
import ./timeline { PlacedPeriod }

// A value from any of these has been rounded up to six times, by half an epsilon each.
pub const rounding_error = 3.0 * F64.epsilon()

pub fn share(period: PlacedPeriod) -> F64 { F64(period.total) / F64(period.length()) }

// Returns the period's whole total over all of its readings.
pub fn ratio(period: PlacedPeriod, indicator: [F64]) -> Ratio {
  proved require period.end <= indicator.size

  readings = indicator[period.start..period.end]
  scale = Scale.suiting(readings)
  var weight = ExactSum()
  for reading in readings { weight.add(scale.measure(reading)) }
  Ratio { value: F64(period.total) / weight.value(), scale }
}

// Returns the value for a reading of `own`, at the one difference that would meet the period's
// whole total. The error is just what comes from readings that aren't whole.
pub fn additive_value(period: PlacedPeriod, indicator: [F64], own: F64) -> Estimate {
  proved require period.end <= indicator.size

  // The readings' level cancels out, and they may cancel the total too, so the sum is exact. It's
  // scaled down, since it could overflow where its mean doesn't.
  scale = 1.0.ldexp(-64)
  var sum = ExactSum(), error = 0.0
  sum.add(scale * F64(period.total >> 32).ldexp(32))
  sum.add(scale * F64(u32.wrap(period.total)))
  for reading in indicator[period.start..period.end] {
    if decimals.short_difference(own, reading) is some(lead) {
      sum.add(scale * lead)
      error += error_in(lead)
    } else {
      sum.add(scale * own)
      sum.add(scale * -reading)
      error += error_in(own) + error_in(reading)
    }
  }

  length = F64(period.length())
  Estimate { value: sum.value() / length / scale, error: error / length }
}
