// Guesses what the last frozen value was before it was rounded.
//
// Its steady value is what it would get if its guide period's whole total were spread at one ratio
// to the indicator, or at one difference from it. Rounding moves a value by less than 1, so a
// steady value that's 1 or more from the published one can't be what was rounded. There's no guess
// then, nor if floats can't tell the gap from 1.

import ./estimates { Estimate, allowance_for }
import ./overall
import ./scaling { Ratio }
import ./timeline { PlacedPeriod }

// The last frozen step and its value, with its guide period.
pub data Guide { step: Size, published: Int, period: PlacedPeriod }

// Returns the steady value with no indicator.
pub fn even_value(guide: Guide) -> F64? {
  claim if result is some(value) { is_within_one(value, guide.published) }

  value = overall.share(guide.period)
  if is_near(value, guide.published) { value } else { none }
}

// Returns the steady value for additive adjustment, with the error that its readings leave in it.
pub fn additive_value(guide: Guide, indicator: [F64]) -> Estimate? {
  proved require guide.fits_in(indicator.size)
  claim if result is some(found) { is_within_one(found.value, guide.published) }

  found = overall.additive_value(guide.period, indicator, indicator[guide.step])
  if is_near(found.value, guide.published, allowance_for(found.error)) { found } else { none }
}

// Returns the ratio that gives the steady value, for proportional adjustment.
pub fn ratio(guide: Guide, indicator: [F64]) -> Ratio? {
  proved require guide.fits_in(indicator.size)
  claim if result is some(found) {
    is_within_one(found.times(indicator[guide.step]), guide.published)
  }

  found = overall.ratio(guide.period, indicator)
  if is_near(found.times(indicator[guide.step]), guide.published) { found } else { none }
}

// A NaN isn't near.
fn is_near(value: F64, published: Int, other_error: F64 = 0.0) -> Bool {
  gap = (value - F64(published)).abs()
  gap < 1.0 and gap + overall.rounding_error * value.abs() + other_error < 1.0
}

pub spec fn is_within_one(value: F64, published: Int) -> Bool {
  (value - F64(published)).abs() < 1.0
}

pub spec fn Guide.fits_in(self, size: Int) -> Bool { @step < size and @period.end <= size }

pub proof fn is_within_one_of_itself(published: Int) {
  require Int.min_value() <= published <= Int.max_value()
  claim is_within_one(F64(published), published)
}
