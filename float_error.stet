// Estimates how far floats may have put a path from the exact one, so that rounding can recognize a
// tie. The factors come from comparing paths with the exact model, and aren't proved.
//
// A value's own size isn't enough to go by, since a small one can be what's left when the pulls of
// two large neighbors cancel out. One estimate for the whole series wouldn't do either, since a
// huge total would then blur the rounding of periods that it has no effect on.

import ./estimates { noise }
import ./paths { Span, fit_in }
import ./problem { Problem }

// Returns an error for each step of the unbounded path, and one for its last ratio. `span_weights`
// has the sum of the weights in each span.
pub fn estimate(
  problem: Problem,
  span_weights: [F64],
  take weights: List<F64>,
) -> (List<F64>, F64) {
  proved require weights.size == problem.size
  proved require problem.is_sound() and span_weights.size == problem.spans.size
  claim result.0.size == problem.size

  spans = problem.spans
  sizes = List.filled_by(spans.size, at => gross_size(problem, at))
  pulls = pulls_on(spans, List.filled_by(spans.size, at => sizes[at] / span_weights[at]))

  // Each weight is replaced by its error, to save a list. Both are 0 outside the spans.
  var errors = weights, ratio_error = 0.0
  for at, span in spans {
    whole = span_weights[at]
    level_error = noise * sizes[at] / whole
    shape_error = 2.0 * noise * F64(span.end - span.start).sqrt() * pulls[at]

    // The total fixes the span's level, so a step that has all of its weight has no shape to miss.
    for step in span.start..span.end {
      weight = errors[step]
      ratio_error = level_error + shape_error * (1.0 - weight / whole)
      errors[step] = weight * ratio_error
    }
  }

  if problem.offsets is some(offsets) {
    for step in problem.start()..problem.end() { errors[step] += noise * offsets[step].abs() }
  }

  (errors, ratio_error)
}

// Returns the size of all that a span's ratios are worked out from. Offsets that cancel each other,
// or the total, still leave their errors behind. So do the rises on either side of the span, at
// each change within it.
fn gross_size(problem: Problem, at: Size) -> F64 {
  proved require problem.is_sound() and at < problem.spans.size

  span = problem.spans[at]
  var size = span.total.abs()
  if problem.offsets is some(offsets) {
    size += offsets[span.start..span.end].sum(offset => offset.abs())
  }

  if problem.rises is some(rises) {
    size += F64(span.end - span.start - 1) * rises[at..].first_items(2).sum(rise => rise.abs())
  }

  size
}

// Adds what an additive path can miss by for the errors in its readings. Each moves its own step.
// It also moves the rest of its span, which still has to meet its total, and bends those nearby.
// Returns what that second part comes to in the last span.
pub fn add_from_readings(edit errors: [F64], spans: [Span], reading_errors: [F64]) -> F64 {
  proved require fit_in(spans, errors.size) and reading_errors.size == errors.size

  if reading_errors.all(error => error == 0.0) { return 0.0 }
  worst = spans.map(span => reading_errors[span.start..span.end].max() else never)
  pulls = pulls_on(spans, worst)
  var span_error = 0.0
  for at, span in spans {
    span_error = max(worst[at], pulls[at])
    for step in span.start..span.end { errors[step] += reading_errors[step] + span_error }
  }

  span_error
}

// Takes the size of each span's own pull on the ratios. Returns the largest that bends each span,
// allowing for its distance.
fn pulls_on(spans: [Span], take pulls: List<F64>) -> List<F64> {
  proved require pulls.size == spans.size
  claim result.size == spans.size

  // A span with no neighbor isn't bent at all.
  if spans.size == 1 { return [0.0] }

  var from_before = 0.0, from_after = 0.0
  for at, span in spans { pass_through(span, edit pulls[at], edit from_before) }
  for at, span in reverse spans { pass_through(span, edit pulls[at], edit from_after) }
  pulls
}

// Carries a pull across one span, where it fades by half. A single step is fixed, and so stops it.
fn pass_through(span: Span, edit pull: F64, edit passing: F64) {
  arriving = if span.end - span.start > 1 { passing } else { 0.0 }
  passing = max(pull, arriving / 2.0)
  pull = max(pull, arriving)
}
