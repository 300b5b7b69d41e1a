// Finds the unrounded path, by Denton's first-difference method with Cholette's free start.
//
// Each value is a weight times a ratio, and the ratios should change as little as they can from
// step to step, in the least-squares sense. A span's total fixes the weighted mean of its ratios.
// The difference between two neighboring means is a sum of those changes, each multiplied by a
// "hat" that rises from 0 to 1 across the first span and falls back across the second. The smallest
// changes that give every difference are a combination of the hats. Only neighboring hats overlap,
// so their heights come from a tridiagonal system. Each hat has its peak to itself, which keeps
// that system well conditioned whatever the weights are.
//
// If that path leaves the corridor within the spans, bounded.stet finds the best one that doesn't.

import math
import ./bounded { Corridor }
import ./decimals
import ./estimates { Estimate, noise }
import ./float_error
import ./paths { FloatPath, Span, Start, fit_in }
import ./running_sum { RunningSum }
import ./scaling { Ratio, Scale }
import ./span_fit
import ./tridiagonal { Row }

// Returns the path whose ratio to the indicator changes least.
pub fn proportional_path(
  start: Start?,
  take open: List<Span>,
  indicator: [F64],
  corridor: Corridor = Corridor {},
) -> FloatPath {
  proved require all_fit(start, open, indicator.size)
  proved require every value in indicator { value > 0.0 }
  claim result.values.size == indicator.size

  var spans = spans_from(start, open)
  first = copy spans.first() else return even_path(none, spans, indicator.size)
  end = spans[spans.size - 1].end
  start_ratio = start?.ratio

  // The scale doesn't affect the answer. It suits the spans, or a ratio that's all there is to go
  // by.
  scale = if spans.size == 1 and start_ratio is some(ratio) {
    ratio.scale
  } else {
    Scale.suiting(indicator[first.start..max(first.end, end)])
  }

  // A reading after the spans may be of any size, so its value is multiplied by it afterward.
  var weights = List.filled_by(indicator.size, step => {
    if step < end { scale.measure(indicator[step]) } else { 1.0 }
  })

  if start_ratio is some(ratio) {
    // Only the step's ratio reaches its neighbors, so it's given a weight that can't be too tiny.
    weights[first.start] = 1.0
    spans[0].total = ratio.on_scale(scale)
  }

  var path = weighted_path(spans, spans, List.filled(spans.size, 0.0), weights)
  if corridor.is_left_by(path, spans) {
    // A weight that underflows is kept positive, since a bound has to be divided by it.
    steps = weights.map(weight => span_fit.Step { weight: max(weight, 5e-324), offset: 0.0 })
    path = bounded.best_path(spans, steps, List.filled(spans.size, 0.0), corridor)
  }

  for step in end..indicator.size {
    path.values[step] = Ratio { value: path.values[step], scale }.times(indicator[step])
    path.errors[step] = Ratio { value: path.errors[step], scale }.times(indicator[step])
  }

  if start_ratio is not none { path.values[first.start] = first.total }
  path
}

// The step that a path carries on from is a span of its own, and nothing before it matters.
fn spans_from(start: Start?, take open: List<Span>) -> List<Span> {
  claim if start is some(from) {
    result.first() is some(span)
      and span.start == from.step == span.end - 1
      and identical(span.total, from.value)
  }

  if start is some(from) {
    open.insert(0, Span { start: from.step, end: from.step + 1, total: from.value })
  }

  open
}

spec fn all_fit(start: Start?, open: [Span], size: Int) -> Bool {
  fit_in(open, size) and if start is some(from) { from.step < size }
}

// Returns the path whose difference from the indicator changes least.
pub fn additive_path(
  start: Start?,
  take open: List<Span>,
  indicator: [F64],
  corridor: Corridor = Corridor {},
) -> FloatPath {
  proved require all_fit(start, open, indicator.size)
  claim result.values.size == indicator.size

  spans = spans_from(start, open)

  // Each span's movements are measured from its own smallest reading. Any larger level, or one for
  // the whole indicator, could swamp both them and the span's total.
  var movements = List.filled(indicator.size, 0.0), rises = List.filled(spans.size, 0.0)
  var reading_errors = List.filled(indicator.size, 0.0), level_before = 0.0
  for at, span in spans {
    level = indicator[span.start..span.end].min_by(value => value.abs()) else never
    end = if at + 1 < spans.size { span.end } else { indicator.size }
    for step in span.start..end {
      movement = decimals.difference(indicator[step], level)
      movements[step] = movement.value
      reading_errors[step] = movement.error
    }

    if at > 0 {
      rise = decimals.difference(level, level_before)
      rises[at] = rise.value
      reading_errors[span.start] += rise.error
    } else {
      reading_errors[span.start] += start?.error else 0.0
    }

    level_before = level
  }

  unexplained = spans.map(span => {
    Span { ..span, total: span.total - math.exact_sum(movements[span.start..span.end]) }
  })

  // Movements that cancel each other, or the total, still leave their errors behind. So do the
  // rises on either side of a span, at each change within it.
  gross = List.filled_by(spans.size, at => {
    span = spans[at]
    moved = movements[span.start..span.end].sum(movement => movement.abs())
    risen = F64(span.end - span.start - 1) * rises[at..].first_items(2).sum(rise => rise.abs())
    Span { ..span, total: span.total.abs() + moved + risen }
  })

  var path = weighted_path(unexplained, gross, rises, List.filled(indicator.size, 1.0))
  for at, movement in movements {
    path.values[at] += movement
    path.errors[at] += noise * movement.abs()
  }

  if corridor.is_left_by(path, spans) {
    steps = movements.map(movement => span_fit.Step { weight: 1.0, offset: movement })
    path = bounded.best_path(spans, steps, rises, corridor)
  }

  errors = float_error.with_readings(take path.errors, spans, reading_errors)
  FloatPath { values: take path.values, errors }
}

// Returns the path that itself changes least.
pub fn even_path(
  start: Start?,
  take open: List<Span>,
  size: Size,
  corridor: Corridor = Corridor {},
) -> FloatPath {
  proved require all_fit(start, open, size)
  claim result.values.size == size

  spans = spans_from(start, open)
  rises = List.filled(spans.size, 0.0)
  var path = weighted_path(spans, spans, rises, List.filled(size, 1.0))
  if corridor.is_left_by(path, spans) {
    steps = List.filled(size, span_fit.Step { weight: 1.0, offset: 0.0 })
    path = bounded.best_path(spans, steps, rises, corridor)
  }

  path
}

// `gross` is the same spans, each with the size of all that its total was worked out from. A span's
// rise is a jump in the ratio at its start that doesn't count as a change.
fn weighted_path(spans: [Span], gross: [Span], rises: [F64], take weights: List<F64>) -> FloatPath {
  proved require fit_in(spans, weights.size) and fit_in(gross, weights.size)
  proved require gross.size == rises.size == spans.size
  claim result.values.size == weights.size

  span_weights = spans.map(span => math.exact_sum(weights[span.start..span.end]))
  heights = tridiagonal.solve(hat_equations(spans, span_weights, rises, weights))
  var path = List.filled(weights.size, 0.0), last_ratio = 0.0
  for at, span in spans {
    falling = if at > 0 { heights[at - 1] } else { 0.0 }
    rising = if at < heights.size { heights[at] } else { 0.0 }
    own_weights = weights[span.start..span.end]
    changes = splits(own_weights, span_weights[at])
      .map(split => rising * split.before + falling * split.after)
    for step, ratio in ratios(own_weights, span_weights[at], changes, span.total) {
      path[span.start + step] = own_weights[step] * ratio
      last_ratio = ratio
    }
  }

  for step in (spans.last()?.end else 0)..weights.size { path[step] = weights[step] * last_ratio }
  FloatPath { values: path, errors: float_error.estimate(gross, span_weights, weights) }
}

// Returns an equation for each boundary between two spans, whose unknown is the height of its hat.
fn hat_equations(spans: [Span], span_weights: [F64], rises: [F64], weights: [F64]) -> List<Row> {
  proved require fit_in(spans, weights.size) and span_weights.size == rises.size == spans.size
  claim result.size == max(spans.size - 1, 0)

  var rows = List<Row>()
  for at, span in spans {
    own_weights = weights[span.start..span.end]
    mean_ratio = span.total / span_weights[at]
    shares = splits(own_weights, span_weights[at])
    if at > 0 {
      edit row = rows[at - 1]
      row.diagonal += math.sum_of(shares, split => split.after * split.after)
      row.next = math.sum_of(shares, split => split.before * split.after)
      row.target += mean_ratio - rises[at]
    }

    if at + 1 < spans.size {
      // The 1 is the hat's peak, at the change from this span to the next.
      diagonal = 1.0 + math.sum_of(shares, split => split.before * split.before)
      rows.push(Row { diagonal, next: 0.0, target: -mean_ratio })
    }
  }

  rows
}

// The shares of a span's weight on the two sides of a change. These are the values there of the
// rising hat and the falling one.
data Split { before: F64, after: F64 }

// Returns a Split for each pair of neighboring steps in a span. Each side is added up separately,
// since `1 - before` would lose a tiny share.
fn splits(weights: [F64], span_weight: F64) -> List<Split> {
  require not weights.is_empty()

  var shares = List.filled(weights.size - 1, Split { before: 0.0, after: 0.0 })
  var before = RunningSum(), after = RunningSum()
  for at in 0..shares.size {
    before.add(weights[at])
    shares[at].before = before.value() / span_weight
  }

  for at in reverse 0..shares.size {
    after.add(weights[at + 1])
    shares[at].after = after.value() / span_weight
  }

  shares
}

// Returns the ratios in one span, given how each differs from the one before it.
fn ratios(weights: [F64], span_weight: F64, changes: [F64], total: F64) -> List<F64> {
  require changes.size + 1 == weights.size

  // This works outward from the heaviest step, where an error in the ratio would cost the most.
  heaviest = weights.find_max_by(weight => weight) else never
  var offsets = List.filled(weights.size, 0.0)
  var later = RunningSum(), earlier = RunningSum()
  for at in heaviest..changes.size {
    later.add(changes[at])
    offsets[at + 1] = later.value()
  }

  for at in reverse 0..heaviest {
    earlier.add(changes[at])
    offsets[at] = -earlier.value()
  }

  base = (total - math.exact_dot(weights, offsets)) / span_weight
  offsets.map(offset => base + offset)
}
