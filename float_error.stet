// Estimates how far floats may have put a path from the exact one, so that rounding can recognize a
// tie. The factors come from comparing paths with the exact model, and aren't proved.
//
// A value's own size isn't enough to go by, since a small one can be what's left when the pulls of
// two large neighbors cancel out. One estimate for the whole series wouldn't do either, since a
// huge total would then blur the rounding of periods that it has no effect on.

import ./estimates { noise }
import ./paths { Span, fit_in }

// Returns an error for each step of the path that has these spans and weights. `span_weights` has
// the sum of the weights in each span.
pub fn estimate(spans: [Span], span_weights: [F64], take weights: List<F64>) -> List<F64> {
  proved require fit_in(spans, weights.size) and span_weights.size == spans.size
  claim result.size == weights.size

  for edit weight in weights[..spans.first()?.start else weights.size] { weight = 0.0 }

  pulls = pulls_on(spans, span_weights)
  for at, span in spans {
    whole = span_weights[at]
    level_error = noise * span.total.abs() / whole
    shape_error = 2.0 * noise * F64(span.end - span.start).sqrt() * pulls[at]

    // The total fixes the span's level, so a step that has all of its weight has no shape to miss.
    var ratio_error = 0.0
    for edit weight in weights[span.start..span.end] {
      ratio_error = level_error + shape_error * (1.0 - weight / whole)
      weight *= ratio_error
    }

    if at + 1 == spans.size {
      for edit weight in weights[span.end..] { weight *= ratio_error }
    }
  }

  weights
}

// Adds what an additive path can miss by for the errors in its readings. Each moves its own step.
// It also moves the rest of its span, which still has to meet its total, and bends those nearby.
pub fn with_readings(take errors: List<F64>, spans: [Span], reading_errors: [F64]) -> List<F64> {
  proved require fit_in(spans, errors.size) and reading_errors.size == errors.size
  claim result.size == reading_errors.size

  if reading_errors.all(error => error == 0.0) { return errors }
  worst = spans.map(span => {
    Span { ..span, total: reading_errors[span.start..span.end].max() else never }
  })

  pulls = pulls_on(worst, List.filled(spans.size, 1.0))
  for at, span in worst {
    end = if at + 1 < spans.size { span.end } else { errors.size }
    for step in span.start..end {
      errors[step] += reading_errors[step] + max(span.total, pulls[at])
    }
  }

  errors
}

// Returns the size of the largest mean ratio that bends each span, allowing for its distance.
fn pulls_on(spans: [Span], span_weights: [F64]) -> List<F64> {
  proved require span_weights.size == spans.size
  claim result.size == spans.size

  // A span with no neighbor isn't bent at all.
  if spans.size == 1 { return [0.0] }

  var pulls = List.filled_by(spans.size, at => spans[at].total.abs() / span_weights[at])
  var from_before = 0.0, from_after = 0.0
  for at, span in spans { pass_through(span, edit pulls[at], edit from_before) }
  for at, span in reverse spans { pass_through(span, edit pulls[at], edit from_after) }
  pulls
}

// Carries a pull across one span, where it fades by half. A single step is fixed, and so stops it.
fn pass_through(span: Span, edit pull: F64, edit passing: F64) {
  arriving = if span.end - span.start > 1 { passing } else { 0.0 }
  passing = max(pull, arriving / 2.0)
  pull = max(pull, arriving)
}
