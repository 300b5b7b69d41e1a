// Chooses the method, and finds the unrounded path by it.

part of denton

import ../afresh
import ../bounded { Corridor }
import ../paths { FloatPath, Span }
import ../provisional
import ../smoothing
import ../steady { Guide }

// Returns the unrounded path, and how it was found.
fn find_path(
  periods: [Period],
  frozen: [Int],
  size: Size,
  indicator: [F64]?,
  adjustment: Adjustment,
  bounds: Bounds,
) -> (FloatPath, Method) {
  proved require none_empty(periods)
    and max(frozen.size, steps_in(periods)) <= size <= Size.max_items()
  proved require if indicator is some(readings) { readings.size == size }

  // The method that's reported is the one that was used.
  claim (smoothing.proportional_path called) == (result.1 is :proportional)
  claim (smoothing.additive_path called) == (result.1 is :additive | :additive_fallback(_))
  claim if provisional.keep_share called { result.1 is :no_indicator }
  claim if provisional.keep_ratio called { result.1 is :proportional }
  claim if provisional.keep_difference called { result.1 is :additive | :additive_fallback(_) }

  var (path, method) = smoothest_path(periods, frozen, size, indicator, adjustment, bounds)
  finished = periods.sum(period => period.length)

  // The last period is frozen in part, and provisional steps follow it.
  if guide_of(periods, frozen) is some(guide)
      and guide.period.end == finished
      and frozen.size < finished < size {
    match indicator {
      none => provisional.keep_share(edit path, guide.period)
      some(readings) if method is :proportional =>
        provisional.keep_ratio(edit path, guide.period, readings)
      some(readings) => provisional.keep_difference(edit path, guide.period, readings)
    }
  }

  (Corridor { start: max(frozen.size, finished), bounds: bounds.in_floats() }.cut(path), method)
}

// Returns the path that meets the totals inside the bounds, and then keeps its latest ratio or
// difference, whatever the bounds are.
fn smoothest_path(
  periods: [Period],
  frozen: [Int],
  size: Size,
  indicator: [F64]?,
  adjustment: Adjustment,
  bounds: Bounds,
) -> (FloatPath, Method) {
  proved require none_empty(periods)
    and max(frozen.size, steps_in(periods)) <= size <= Size.max_items()
  proved require if indicator is some(readings) { readings.size == size }

  // No path carries on from a number that's 1 or more from the last published value.
  claim before smoothing.even_path(spans, _, _) { starts_near(spans, frozen) }
  claim before smoothing.additive_path(spans, _, _, _) { starts_near(spans, frozen) }
  claim before smoothing.proportional_path(spans, readings, first_ratio, _) {
    (starts_near(spans, frozen) or afresh.is_needed returned true)
      and if first_ratio is some(ratio) {
        0 < frozen.size <= readings.size
          and is_near_last(ratio.times(readings[frozen.size - 1]), frozen)
      }
  }

  if frozen.last() is some(published) {
    proof steady.is_within_one_of_itself(published)
  }

  guide = guide_of(periods, frozen)
  corridor = Corridor { start: frozen.size, bounds: bounds.in_floats() }
  readings = indicator else {
    value = guide.map(found => steady.even_value(found)) else none
    return (smoothing.even_path(spans_of(periods, frozen, value), size, corridor), :no_indicator)
  }

  method = method_for(readings, adjustment)
  if method is :proportional {
    var spans = spans_of(periods, frozen)
    var ratio = guide.map(found => steady.ratio(found, readings)) else none
    if not frozen.is_empty()
        and spans.get(1) is some(open)
        and afresh.is_needed(readings[open.start..open.end]) {
      spans.remove(0)
      ratio = none
    }

    return (smoothing.proportional_path(spans, readings, ratio, corridor), method)
  }

  estimate = guide.map(found => steady.additive_value(found, readings)) else none
  spans = spans_of(periods, frozen, estimate?.value)
  (smoothing.additive_path(spans, readings, estimate?.error else 0.0, corridor), method)
}

fn method_for(readings: [F64], adjustment: Adjustment) -> Method {
  if adjustment is :additive { return :additive }
  step = readings.find_where(reading => not (reading > 0.0)) else return :proportional
  :additive_fallback(step)
}

// Returns the last frozen step with its guide period, which is the one that it's in, or else the
// last. Returns none if nothing is frozen, or there's no period.
fn guide_of(periods: [Period], frozen: [Int]) -> Guide? {
  proved require none_empty(periods) and steps_in(periods) <= Size.max_items()
  claim (result is none) == (frozen.is_empty() or periods.is_empty())
  claim if result is some(guide) {
    guide.step == frozen.size - 1
      and guide.published == frozen[guide.step]
      and guide.period.end <= steps_in(periods)
  }

  published = try frozen.last()
  for period in placed(periods) {
    invariant _rest.periods == periods and (_rest.index < periods.size or _rest.index == 0)

    if period.end >= frozen.size or period.index + 1 == periods.size {
      return Guide { step: frozen.size - 1, published, period }
    }
  }

  none
}

// Returns the sums that the path has to meet. The last frozen step is a span of its own, with
// `steady_value` if there is one, and nothing before it matters. A period that's partly frozen is
// left with the rest of its steps, and what its published values leave of its total.
fn spans_of(periods: [Period], frozen: [Int], steady_value: F64? = none) -> List<Span> {
  proved require none_empty(periods) and steps_in(periods) <= Size.max_items()
  claim paths.fit_in(result, max(frozen.size, steps_in(periods)))
  claim if frozen.last() is some(value) {
    result.first() is some(span)
      and span.start + 1 == span.end == frozen.size
      and identical(span.total, steady_value else F64(value))
  }

  var spans = List<Span>()
  if frozen.last() is some(value) {
    spans.push(Span {
      start: frozen.size - 1,
      end: frozen.size,
      total: steady_value else F64(value),
    })
  }

  for period in placed(periods) {
    invariant _rest.periods == periods

    if period.end <= frozen.size { continue }
    rest = period.total - rounding.wide_sum(frozen_in(period, frozen))
    spans.push(Span { start: max(period.start, frozen.size), end: period.end, total: F64(rest) })
  }

  spans
}
