// Finds the unrounded path, by Denton's first-difference method with Cholette's free start.
//
// Each method is put as a Problem, and then they're all solved in the same way.

import ./bounded
import ./bounds { FloatBounds }
import ./float_error
import ./movements
import ./paths { FloatPath, Span, Start, fit_in }
import ./problem { Problem }
import ./scaling { Ratio, Scale }
import ./unbounded

// Returns the path whose ratio to the indicator changes least.
pub fn proportional_path(
  start: Start?,
  take open: List<Span>,
  indicator: [F64],
  bounds: FloatBounds = FloatBounds {},
) -> FloatPath {
  proved require all_fit(start, open, indicator.size)
  proved require every value in indicator { value > 0.0 }
  claim result.values.size == indicator.size

  var spans = spans_from(start, open)
  first = copy spans.first() else return even_path(none, spans, indicator.size)
  end = spans[spans.size - 1].end
  start_ratio = start?.ratio

  // The scale doesn't affect the answer. It suits the spans, or a ratio that's all there is to go
  // by.
  scale = if spans.size == 1 and start_ratio is some(ratio) {
    ratio.scale
  } else {
    Scale.suiting(indicator[first.start..max(first.end, end)])
  }

  // A reading after the spans may be of any size, so its value is multiplied by it afterward.
  var weights = List.filled_by(indicator.size, step => {
    if step < end { scale.measure(indicator[step]) } else { 1.0 }
  })

  if start_ratio is some(ratio) {
    // Only the step's ratio reaches its neighbors, so it's given a weight that can't be too tiny.
    weights[first.start] = 1.0
    spans[0].total = ratio.on_scale(scale)
  }

  var path = solve(Problem { spans, weights, bounds, carries_on: start is not none })
  for step in end..indicator.size {
    path.values[step] = Ratio { value: path.values[step], scale }.times(indicator[step])
    path.errors[step] = Ratio { value: path.errors[step], scale }.times(indicator[step])
  }

  if start_ratio is not none { path.values[first.start] = first.total }
  path
}

// Returns the path whose difference from the indicator changes least.
pub fn additive_path(
  start: Start?,
  take open: List<Span>,
  indicator: [F64],
  bounds: FloatBounds = FloatBounds {},
) -> FloatPath {
  proved require all_fit(start, open, indicator.size)
  claim result.values.size == indicator.size

  spans = spans_from(start, open)
  var moved = movements.measure(spans, indicator)
  weights = List.filled(indicator.size, 1.0)
  path = solve(Problem {
    spans,
    weights,
    offsets: moved.offsets,
    rises: moved.rises,
    bounds,
    carries_on: start is not none,
  })

  if start is some(from) { moved.reading_errors[from.step] += from.error }
  errors = float_error.with_readings(take path.errors, spans, moved.reading_errors)
  FloatPath { values: take path.values, errors }
}

// Returns the path that itself changes least.
pub fn even_path(
  start: Start?,
  take open: List<Span>,
  size: Size,
  bounds: FloatBounds = FloatBounds {},
) -> FloatPath {
  proved require all_fit(start, open, size)
  claim result.values.size == size

  spans = spans_from(start, open)
  weights = List.filled(size, 1.0)
  solve(Problem { spans, weights, bounds, carries_on: start is not none })
}

// The step that a path carries on from is a span of its own, and nothing before it matters.
fn spans_from(start: Start?, take open: List<Span>) -> List<Span> {
  claim if start is some(from) {
    result.first() is some(span)
      and span.start == from.step == span.end - 1
      and identical(span.total, from.value)
  }

  if start is some(from) {
    open.insert(0, Span { start: from.step, end: from.step + 1, total: from.value })
  }

  open
}

// The bounded solver is much slower, so it's used only where the bounds make a difference.
fn solve(problem: Problem) -> FloatPath {
  proved require problem.is_sound()
  claim result.values.size == problem.weights.size

  if_inside(unbounded.best_path(problem), problem) else bounded.best_path(problem)
}

// Returns none if an open step is outside the bounds by more than float error, or has overflowed.
fn if_inside(take path: FloatPath, problem: Problem) -> FloatPath? {
  proved require fit_in(problem.spans, path.values.size)

  if problem.bounds == FloatBounds {} { return path }
  FloatBounds { floor, ceiling } = problem.bounds
  for at in problem.first_open()..problem.spans.size {
    for step in problem.spans[at].start..problem.spans[at].end {
      (value, error) = (path.values[step], path.errors[step])
      if not (error.is_finite() and floor - error <= value <= ceiling + error) { return none }
    }
  }

  path
}

spec fn all_fit(start: Start?, open: [Span], size: Int) -> Bool {
  fit_in(open, size) and if start is some(from) { from.step < size }
}
