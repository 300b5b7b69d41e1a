// Chooses the method, and finds the unrounded path by it.

part of denton

import ../afresh
import ../paths { FloatPath, Span, Start }
import ../provisional
import ../smoothing
import ../starting

// Returns the unrounded path, and how it was found.
fn find_path(
  periods: [Period],
  frozen: [Int],
  size: Size,
  indicator: [F64]?,
  adjustment: Adjustment,
  bounds: Bounds,
) -> (FloatPath, Method) {
  proved require none_empty(periods)
    and max(frozen.size, steps_in(periods)) <= size <= Size.max_items()
  proved require if indicator is some(readings) { readings.size == size }

  // The method that's reported is the one that was used.
  claim (smoothing.proportional_path called) == (result.1 is :proportional)
  claim (smoothing.additive_path called) == (result.1 is :additive | :additive_fallback(_))
  claim if provisional.keep_share called { result.1 is :no_indicator }
  claim if provisional.keep_ratio called { result.1 is :proportional }
  claim if provisional.keep_difference called { result.1 is :additive | :additive_fallback(_) }

  var (path, method) = smoothest_path(periods, frozen, size, indicator, adjustment, bounds)
  finished = periods.sum(period => period.length)

  // The last period is frozen in part, and provisional steps follow it.
  if history_of(periods, frozen).guide is some(guide)
      and guide.end == finished
      and frozen.size < finished < size {
    match indicator {
      none => provisional.keep_share(edit path, guide)
      some(readings) if method is :proportional =>
        provisional.keep_ratio(edit path, guide, readings)
      some(readings) => provisional.keep_difference(edit path, guide, readings)
    }
  }

  (provisional.cut(path, max(frozen.size, finished), bounds.in_floats()), method)
}

// Returns the path that meets the totals inside the bounds, and then keeps its latest ratio or
// difference, whatever the bounds are.
fn smoothest_path(
  periods: [Period],
  frozen: [Int],
  size: Size,
  indicator: [F64]?,
  adjustment: Adjustment,
  bounds: Bounds,
) -> (FloatPath, Method) {
  proved require none_empty(periods)
    and max(frozen.size, steps_in(periods)) <= size <= Size.max_items()
  proved require if indicator is some(readings) { readings.size == size }

  // No path carries on from a number that's 1 or more from the last published value.
  claim before smoothing.even_path(start) { starts_near(start, frozen) }
  claim before smoothing.additive_path(start) { starts_near(start, frozen) }
  claim before smoothing.proportional_path(start, _, readings) {
    (start is none and afresh.is_needed returned true)
      or (starts_near(start, frozen) and has_near_ratio(start, readings, frozen))
  }

  history = history_of(periods, frozen)
  open = open_spans(periods, frozen)
  floats = bounds.in_floats()
  readings = indicator
    else return (smoothing.even_path(starting.even(history), open, size, floats), :no_indicator)

  method = method_for(readings, adjustment)
  if method is :proportional {
    start = starting.proportional(history, open, readings)
    return (smoothing.proportional_path(start, open, readings, floats), method)
  }

  (smoothing.additive_path(starting.additive(history, readings), open, readings, floats), method)
}

fn method_for(readings: [F64], adjustment: Adjustment) -> Method {
  if adjustment is :additive { return :additive }
  step = readings.find_where(reading => not (reading > 0.0)) else return :proportional
  :additive_fallback(step)
}
