// Finds the firm part of the unrounded path, by Denton's first-difference method. With no Start, it
// has Cholette's free one.
//
// Each method is put as a Problem, and then they're all solved in the same way. `open` is the spans
// after the frozen steps.

import ./bounded
import ./bounds { FloatBounds }
import ./estimates { Estimate }
import ./float_error
import ./movements
import ./paths { FirmPath, Span, Start, fit_in }
import ./problem { Problem }
import ./scaling { Scale }
import ./unbounded

// Returns the path that itself changes least, with its last value.
pub fn even_path(
  start: Start?,
  take open: List<Span>,
  size: Size,
  bounds: FloatBounds,
) -> FirmPath<Estimate> {
  proved require all_fit(start, open, size)
  claim result.path.values.size == size

  spans = spans_from(start, open)
  solve(Problem { size, spans, bounds, carries_on: start is not none }, _ => 1.0)
}

// `ratio` is the value for a reading that the scale measures as 1.
pub data LatestRatio { ratio: Estimate, scale: Scale }

// Returns the path whose ratio to the indicator changes least.
pub fn proportional_path(
  start: Start?,
  take open: List<Span>,
  indicator: [F64],
  bounds: FloatBounds,
) -> FirmPath<LatestRatio> {
  proved require all_fit(start, open, indicator.size)
  proved require every reading in indicator { reading > 0.0 }
  claim result.path.values.size == indicator.size

  var spans = spans_from(start, open)
  first = spans.first()?.start else 0
  end = spans.last()?.end else 0
  start_ratio = start?.ratio

  // The scale doesn't affect the answer. It suits the spans, or a ratio that's all there is.
  scale = if spans.size == 1 and start_ratio is some(ratio) {
    ratio.scale
  } else {
    Scale.suiting(indicator[first..max(first, end)])
  }

  // Only the start's ratio reaches its neighbors. So where that's given, the step is solved as if
  // its weight were 1, which can't be too tiny, and its own value is put back afterward.
  if start_ratio is some(ratio) { spans[0].total = ratio.on_scale(scale) }
  problem = Problem { size: indicator.size, spans, bounds, carries_on: start is not none }
  var firm = solve(problem, step => {
    if step == first and start_ratio is not none { 1.0 } else { scale.measure(indicator[step]) }
  })

  if start is some(from) and start_ratio is not none { firm.path.values[from.step] = from.value }
  FirmPath {
    path: take firm.path,
    end: firm.end,
    latest: LatestRatio { ratio: firm.latest, scale },
  }
}

// `at_level` is the value for a reading of `level`. A plain difference could be too large to hold
// its fraction. The errors in the firm steps' readings may have moved it by `reading_error` more.
pub data LatestDifference { level: F64, at_level: Estimate, reading_error: F64 }

// Returns the path whose difference from the indicator changes least.
pub fn additive_path(
  start: Start?,
  take open: List<Span>,
  indicator: [F64],
  bounds: FloatBounds,
) -> FirmPath<LatestDifference> {
  proved require all_fit(start, open, indicator.size)
  claim result.path.values.size == indicator.size

  spans = spans_from(start, open)
  var moved = movements.measure(spans, indicator)
  problem = Problem {
    size: indicator.size,
    spans,
    offsets: moved.offsets,
    rises: moved.rises,
    bounds,
    carries_on: start is not none,
  }

  var firm = solve(problem, _ => 1.0)
  if start is some(from) { moved.reading_errors[from.step] += from.error }
  reading_error = float_error.add_from_readings(edit firm.path.errors, spans, moved.reading_errors)
  latest = LatestDifference { level: moved.last_level, at_level: firm.latest, reading_error }
  FirmPath { path: take firm.path, end: firm.end, latest }
}

// The step that a path carries on from is a span of its own, and nothing before it matters.
fn spans_from(start: Start?, take open: List<Span>) -> List<Span> {
  proved require if start is some(from) { from.step < Size.max_items() }
  claim if start is some(from) {
    result.first() is some(span)
      and span.start == from.step == span.end - 1
      and identical(span.total, from.value)
  }

  if start is some(from) {
    open.insert(0, Span { start: from.step, end: from.step + 1, total: from.value })
  }

  open
}

// The bounded solver is much slower, so it's used only where the bounds make a difference.
fn solve(problem: Problem, weight_at: fn(Size) -> F64) -> FirmPath<Estimate> {
  proved require problem.is_sound()
  claim result.path.values.size == problem.size

  inside = if_inside(unbounded.best_path(problem, weight_at), problem)
  inside else bounded.best_path(problem, weight_at)
}

// Returns none if an open step is outside the bounds by more than float error, or has overflowed.
fn if_inside(take firm: FirmPath<Estimate>, problem: Problem) -> FirmPath<Estimate>? {
  proved require fit_in(problem.spans, firm.path.values.size)

  if problem.bounds == FloatBounds {} { return firm }
  FloatBounds { floor, ceiling } = problem.bounds
  for at in problem.first_open()..problem.spans.size {
    for step in problem.spans[at].start..problem.spans[at].end {
      (value, error) = (firm.path.values[step], firm.path.errors[step])
      if not (error.is_finite() and floor - error <= value <= ceiling + error) { return none }
    }
  }

  firm
}

spec fn all_fit(start: Start?, open: [Span], size: Int) -> Bool {
  fit_in(open, size) and if start is some(from) { from.step < size <= Size.max_items() }
}
