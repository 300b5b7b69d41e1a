// Decides where a path starts. With nothing frozen its start is free, and so is that of a
// proportional path that starts afresh. Any other path carries on from the last frozen step.
//
// That step's value was rounded, so its steady value is a better guess, if it's near enough. That's
// what it would get at its guide period's overall share, ratio or difference.

import ./afresh
import ./estimates { allowance_for }
import ./overall
import ./paths { Span, Start, fit_in }
import ./timeline { History }

pub fn even(history: History) -> Start? {
  published = try as_published(history)
  guide = history.guide else return published
  steady_if_near(Start { ..published, value: overall.share(guide) }, published)
}

// `open` is the spans after the frozen steps.
pub fn proportional(history: History, open: [Span], indicator: [F64]) -> Start? {
  proved require history.fits_in(indicator.size) and fit_in(open, indicator.size)

  published = try as_published(history)
  if open.first() is some(span) and afresh.is_needed(indicator[span.start..span.end]) {
    return none
  }

  guide = history.guide else return published
  ratio = overall.ratio(guide, indicator)
  value = ratio.times(indicator[published.step])
  steady_if_near(Start { ..published, value, ratio }, published)
}

pub fn additive(history: History, indicator: [F64]) -> Start? {
  proved require history.fits_in(indicator.size)

  published = try as_published(history)
  guide = history.guide else return published
  steady = overall.additive_value(guide, indicator, indicator[published.step])
  steady_if_near(Start { ..published, value: steady.value, error: steady.error }, published)
}

fn as_published(history: History) -> Start? {
  value = try history.frozen.last()
  Start { step: history.frozen.size - 1, value: F64(value) }
}

// Rounding moves a value by less than 1, so a steady value that's 1 or more from the published one
// can't be what was rounded. Nor is it used if floats can't tell the gap from 1, or if it's a NaN.
fn steady_if_near(steady: Start, published: Start) -> Start {
  gap = (steady.value - published.value).abs()
  widest = gap + overall.rounding_error * steady.value.abs() + allowance_for(steady.error)
  if gap < 1.0 and widest < 1.0 { steady } else { published }
}
