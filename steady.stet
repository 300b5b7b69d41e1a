// Guesses what the last frozen value was before it was rounded.
//
// Its steady value is what it would get if its guide period's whole total were spread at one ratio
// to the indicator, or at one difference from it. Rounding moves a value by less than 1, so a
// steady value that's 1 or more from the published one can't be what was rounded. Each function
// here returns none then, and also if floats can't tell the gap from 1.

import math { ExactSum }
import ./decimals { error_in }

// The last frozen step and its value, with the guide period's steps, start..end, and its total.
pub data Guide { step: Size, published: Int, start: Size, end: Size, total: Int } where start < end

// A ratio to the indicator, as the value for a reading of 2^power. With extreme readings, a plain
// ratio could overflow, and a steady value could be too tiny to get the ratio back from.
pub data Ratio { value: F64, power: Power }
pub type Power = Int where -1100 <= it <= 1100

pub fn Ratio.times(self, reading: F64) -> F64 {
  (fraction, power) = reading.frexp()
  (@value * fraction).ldexp(power - @power)
}

// Decimal readings are rounded as they become floats, which can move an additive steady value. As
// with a tie, that's allowed for only so far, or a high level would put every gap in doubt.
const max_reading_error = 0.0625

// Returns the steady value with no indicator.
pub fn even_value(guide: Guide) -> F64? {
  claim if result is some(value) { is_within_one(value, guide.published) }

  value = F64(guide.total) / F64(guide.end - guide.start)
  if is_near(value, guide.published) { value } else { none }
}

// Returns the steady value for additive adjustment.
pub fn additive_value(guide: Guide, indicator: [F64]) -> F64? {
  proved require guide.fits_in(indicator.size)
  claim if result is some(value) { is_within_one(value, guide.published) }

  // The readings' level cancels out, and they may cancel the total too, so the sum is exact.
  var sum = ExactSum(), error = 0.0
  sum.add(F64(guide.total >> 32).ldexp(32))
  sum.add(F64(u32.wrap(guide.total)))
  own = indicator[guide.step]
  for reading in indicator[guide.start..guide.end] {
    if decimals.short_difference(own, reading) is some(lead) {
      sum.add(lead)
      error += error_in(lead)
    } else {
      sum.add(own)
      sum.add(-reading)
      error += error_in(own) + error_in(reading)
    }
  }

  length = F64(guide.end - guide.start)
  value = sum.value() / length
  if is_near(value, guide.published, min(error / length, max_reading_error)) { value } else { none }
}

// Returns the ratio that gives the steady value, for proportional adjustment.
pub fn ratio(guide: Guide, indicator: [F64]) -> Ratio? {
  proved require guide.fits_in(indicator.size)
  claim if result is some(found) {
    is_within_one(found.times(indicator[guide.step]), guide.published)
  }

  readings = indicator[guide.start..guide.end]
  largest = readings.max() else never
  (_, power) = largest.frexp()
  var weight = ExactSum()
  for reading in readings { weight.add(reading.ldexp(-power)) }
  found = Ratio { value: F64(guide.total) / weight.value(), power }
  if is_near(found.times(indicator[guide.step]), guide.published) { found } else { none }
}

// A steady value has been rounded up to six times, by half an epsilon each. A NaN isn't near.
fn is_near(value: F64, published: Int, other_error: F64 = 0.0) -> Bool {
  gap = (value - F64(published)).abs()
  gap < 1.0 and gap + 3.0 * F64.epsilon() * value.abs() + other_error < 1.0
}

pub spec fn is_within_one(value: F64, published: Int) -> Bool {
  (value - F64(published)).abs() < 1.0
}

pub spec fn Guide.fits_in(self, size: Int) -> Bool { @step < size and @end <= size }

pub proof fn is_within_one_of_itself(published: Int) {
  require Int.min_value() <= published <= Int.max_value()
  claim is_within_one(F64(published), published)
}
