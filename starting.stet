// Decides where a path starts. With nothing frozen its start is free, and so is that of a
// proportional path that starts afresh. Any other path carries on from the last frozen step.
//
// That step's value was rounded, so its steady value is a better guess, if it's near enough. That's
// what it would get at its guide period's overall share, ratio or difference.

import ./afresh
import ./estimates { allowance_for }
import ./overall
import ./paths { Span, Start, fit_in }
import ./timeline { History }

pub fn even(history: History) -> Start? {
  claim starts_near(result, history.frozen)

  published = try as_published(history)
  guide = history.guide else return published
  steady_if_near(Start { ..published, value: overall.share(guide) }, published)
}

// `open` is the spans after the frozen steps.
pub fn proportional(history: History, open: [Span], indicator: [F64]) -> Start? {
  proved require history.fits_in(indicator.size) and fit_in(open, indicator.size)
  claim if result is not none { starts_near(result, history.frozen) }
  claim if result is none { history.frozen.is_empty() or afresh.is_needed returned true }
  claim has_near_ratio(result, indicator, history.frozen)

  published = try as_published(history)
  if open.first() is some(span) and afresh.is_needed(indicator[span.start..span.end]) {
    return none
  }

  guide = history.guide else return published
  ratio = overall.ratio(guide, indicator)
  value = ratio.times(indicator[published.step])
  steady_if_near(Start { ..published, value, ratio }, published)
}

pub fn additive(history: History, indicator: [F64]) -> Start? {
  proved require history.fits_in(indicator.size)
  claim starts_near(result, history.frozen)

  published = try as_published(history)
  guide = history.guide else return published
  steady = overall.additive_value(guide, indicator, indicator[published.step])
  steady_if_near(Start { ..published, value: steady.value, error: steady.error }, published)
}

fn as_published(history: History) -> Start? {
  claim starts_near(result, history.frozen)

  value = try history.frozen.last()
  proof is_within_one_of_itself(value)
  Start { step: history.frozen.size - 1, value: F64(value) }
}

// Rounding moves a value by less than 1, so a steady value that's 1 or more from the published one
// can't be what was rounded. Nor is it used if floats can't tell the gap from 1, or if it's a NaN.
fn steady_if_near(steady: Start, published: Start) -> Start {
  gap = (steady.value - published.value).abs()
  widest = gap + overall.rounding_error * steady.value.abs() + allowance_for(steady.error)
  if gap < 1.0 and widest < 1.0 { steady } else { published }
}

// Whether the path starts at the last frozen step, if there is one, and less than 1 from its value.
pub spec fn starts_near(start: Start?, frozen: [Int]) -> Bool {
  from = start else return frozen.is_empty()
  from.step + 1 == frozen.size and is_near_last(from.value, frozen)
}

// Whether any ratio that the path starts from gives the last frozen step a value that's as near.
pub spec fn has_near_ratio(start: Start?, readings: [F64], frozen: [Int]) -> Bool {
  if start is some(from) and from.ratio is some(ratio) {
    0 < frozen.size <= readings.size
      and is_near_last(ratio.times(readings[frozen.size - 1]), frozen)
  }
}

spec fn is_near_last(value: F64, frozen: [Int]) -> Bool {
  frozen.last() is some(published) and is_within_one(value, published)
}

spec fn is_within_one(value: F64, published: Int) -> Bool { (value - F64(published)).abs() < 1.0 }

proof fn is_within_one_of_itself(published: Int) {
  require Int.min_value() <= published <= Int.max_value()
  claim is_within_one(F64(published), published)
}
