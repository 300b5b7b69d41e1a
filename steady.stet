// Guesses what the last frozen value was before it was rounded.
//
// Its steady value is what it would get if its guide period's whole total were spread at one ratio
// to the indicator, or at one difference from it. Rounding moves a value by less than 1, so a
// steady value that's 1 or more from the published one can't be what was rounded. There's no guess
// then, nor if floats can't tell the gap from 1.

import math { ExactSum }
import ./decimals { error_in }
import ./estimates { Estimate, allowance_for }
import ./scaling { Ratio, Scale }

// The last frozen step and its value, with the guide period's steps, start..end, and its total.
pub data Guide { step: Size, published: Int, start: Size, end: Size, total: Int } where start < end

// A steady value has been rounded up to six times, by half an epsilon each.
pub const rounding_error = 3.0 * F64.epsilon()

// Returns the steady value with no indicator.
pub fn even_value(guide: Guide) -> F64? {
  claim if result is some(value) { is_within_one(value, guide.published) }

  value = guide.even_share()
  if is_near(value, guide.published) { value } else { none }
}

// Returns the steady value for additive adjustment, with the error that its readings leave in it.
pub fn additive_value(guide: Guide, indicator: [F64]) -> Estimate? {
  proved require guide.fits_in(indicator.size)
  claim if result is some(found) { is_within_one(found.value, guide.published) }

  found = guide.at_overall_difference(indicator, indicator[guide.step])
  if is_near(found.value, guide.published, allowance_for(found.error)) { found } else { none }
}

// Returns the ratio that gives the steady value, for proportional adjustment.
pub fn ratio(guide: Guide, indicator: [F64]) -> Ratio? {
  proved require guide.fits_in(indicator.size)
  claim if result is some(found) {
    is_within_one(found.times(indicator[guide.step]), guide.published)
  }

  found = guide.overall_ratio(indicator)
  if is_near(found.times(indicator[guide.step]), guide.published) { found } else { none }
}

pub fn Guide.even_share(self) -> F64 { F64(@total) / F64(@end - @start) }

// Returns the period's whole total over all of its readings.
pub fn Guide.overall_ratio(self, indicator: [F64]) -> Ratio {
  proved require @end <= indicator.size

  readings = indicator[@start..@end]
  scale = Scale.suiting(readings)
  var weight = ExactSum()
  for reading in readings { weight.add(scale.measure(reading)) }
  Ratio { value: F64(@total) / weight.value(), scale }
}

// Returns the value for a reading of `own`, at the one difference that would meet the period's
// whole total. The error is just what comes from readings that aren't whole.
pub fn Guide.at_overall_difference(self, indicator: [F64], own: F64) -> Estimate {
  proved require @end <= indicator.size

  // The readings' level cancels out, and they may cancel the total too, so the sum is exact. It's
  // scaled down, since it could overflow where its mean doesn't.
  scale = 1.0.ldexp(-64)
  var sum = ExactSum(), error = 0.0
  sum.add(scale * F64(@total >> 32).ldexp(32))
  sum.add(scale * F64(u32.wrap(@total)))
  for reading in indicator[@start..@end] {
    if decimals.short_difference(own, reading) is some(lead) {
      sum.add(scale * lead)
      error += error_in(lead)
    } else {
      sum.add(scale * own)
      sum.add(scale * -reading)
      error += error_in(own) + error_in(reading)
    }
  }

  length = F64(@end - @start)
  Estimate { value: sum.value() / length / scale, error: error / length }
}

// A NaN isn't near.
fn is_near(value: F64, published: Int, other_error: F64 = 0.0) -> Bool {
  gap = (value - F64(published)).abs()
  gap < 1.0 and gap + rounding_error * value.abs() + other_error < 1.0
}

pub spec fn is_within_one(value: F64, published: Int) -> Bool {
  (value - F64(published)).abs() < 1.0
}

pub spec fn Guide.fits_in(self, size: Int) -> Bool { @step < size and @end <= size }

pub proof fn is_within_one_of_itself(published: Int) {
  require Int.min_value() <= published <= Int.max_value()
  claim is_within_one(F64(published), published)
}
