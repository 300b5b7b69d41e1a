// Chooses the method, and finds the unrounded path by it. For each method, starting.stet says
// where the path starts, smoothing.stet takes it through the totals, and provisional.stet ends it.

part of denton

import ../afresh
import ../paths { FloatPath, Span }
import ../provisional
import ../smoothing
import ../starting { has_near_ratio, starts_near }

// Returns the unrounded path, and how it was found.
fn find_path(
  periods: [Period],
  frozen: [Int],
  size: Size,
  indicator: [F64]?,
  adjustment: Adjustment,
  bounds: Bounds,
) -> (FloatPath, Method) {
  proved require none_empty(periods)
    and max(frozen.size, steps_in(periods)) <= size <= Size.max_items()
  proved require if indicator is some(readings) { readings.size == size }

  // The method that's reported is the one that was used.
  claim (smoothing.proportional_path called) == (result.1 is :proportional)
  claim (smoothing.additive_path called) == (result.1 is :additive | :additive_fallback(_))
  claim if provisional.keep_share called { result.1 is :no_indicator }
  claim if provisional.keep_ratio called { result.1 is :proportional }
  claim if provisional.keep_difference called { result.1 is :additive | :additive_fallback(_) }

  // No path carries on from a number that's 1 or more from the last published value.
  claim before smoothing.even_path(start) { starts_near(start, frozen) }
  claim before smoothing.additive_path(start) { starts_near(start, frozen) }
  claim before smoothing.proportional_path(start, _, readings) {
    (start is none and afresh.is_needed returned true)
      or (starts_near(start, frozen) and has_near_ratio(start, readings, frozen))
  }

  history = history_of(periods, frozen)
  open = open_spans(periods, frozen)
  float_bounds = bounds.in_floats()
  readings = indicator else {
    start = starting.even(history)
    firm = smoothing.even_path(start, open, size, float_bounds)
    return (provisional.keep_share(firm, history, float_bounds), :no_indicator)
  }

  method = method_for(readings, adjustment)
  if method is :proportional {
    start = starting.proportional(history, open, readings)
    firm = smoothing.proportional_path(start, open, readings, float_bounds)
    (provisional.keep_ratio(firm, history, readings, float_bounds), method)
  } else {
    start = starting.additive(history, readings)
    firm = smoothing.additive_path(start, open, readings, float_bounds)
    (provisional.keep_difference(firm, history, readings, float_bounds), method)
  }
}

fn method_for(readings: [F64], adjustment: Adjustment) -> Method {
  if adjustment is :additive { return :additive }
  step = readings.find_where(reading => not (reading > 0.0)) else return :proportional
  :additive_fallback(step)
}
