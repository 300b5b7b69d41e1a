// The terms that the claims are written in. They're kept apart from the code that they judge, even
// where they look like it, so that one slip can't change both.

part of denton

pub spec fn steps_in(periods: [Period]) -> Int { periods.sum(period => period.length) }

pub spec fn none_empty(periods: [Period]) -> Bool {
  every period in periods { period.length >= 1 }
}

pub spec fn is_first_empty(periods: [Period], at: Int) -> Bool {
  0 <= at < periods.size and periods[at].length < 1 and none_empty(periods[..at])
}

pub spec fn is_first_not_finite(readings: [F64], step: Int) -> Bool {
  0 <= step < readings.size
    and not readings[step].is_finite()
    and every reading in readings[..step] { reading.is_finite() }
}

// Whether the arguments of `spread` describe one series, which has something to set its level.
pub spec fn is_well_formed(
  periods: [Period],
  indicator: [F64]?,
  frozen: [Int],
  unfinished: Int,
) -> Bool {
  size = steps_in(periods) + unfinished
  none_empty(periods)
    and unfinished >= 0
    and frozen.size <= size <= Size.max_items()
    and (size == 0 or periods.size > 0 or frozen.size > 0)
    and if indicator is some(readings) {
      readings.size == size and every reading in readings { reading.is_finite() }
    } else {
      true
    }
}

// What the values in the period at `at` add up to, or none if they stop short of its end.
pub spec fn period_sum(values: [Int], periods: [Period], at: Int) -> Int? {
  require 0 <= at < periods.size

  start = steps_in(periods[..at])
  end = start + periods[at].length
  if 0 <= start <= end <= values.size { values[start..end].sum() } else { none }
}

pub spec fn meets_totals(values: [Int], periods: [Period]) -> Bool {
  every at, period in periods { period_sum(values, periods, at) == some(period.total) }
}

pub spec fn none_contradicted(frozen: [Int], periods: [Period]) -> Bool {
  every at, period in periods {
    if period_sum(frozen, periods, at) is some(sum) { sum == period.total }
  }
}

pub spec fn are_in_order(floor: Int?, ceiling: Int?) -> Bool {
  if floor is some(least) and ceiling is some(most) { least <= most }
}

pub spec fn is_between(value: Int, floor: Int?, ceiling: Int?) -> Bool {
  (if floor is some(least) { least <= value }) and (if ceiling is some(most) { value <= most })
}

// What the period at `at` adds up to, if each of its steps that isn't frozen is at `bound`.
pub spec fn sum_at_bound(frozen: [Int], periods: [Period], at: Int, bound: Int) -> Int {
  require 0 <= at < periods.size

  start = steps_in(periods[..at])
  end = start + periods[at].length
  if 0 <= start <= end {
    own = frozen[min(start, frozen.size)..min(end, frozen.size)]
    own.sum() + (periods[at].length - own.size) * bound
  } else {
    0
  }
}

pub spec fn is_in_reach(
  frozen: [Int],
  periods: [Period],
  floor: Int?,
  ceiling: Int?,
  at: Int,
) -> Bool {
  require 0 <= at < periods.size

  (if floor is some(bound) {
    sum_at_bound(frozen, periods, at, bound) <= periods[at].total
  })
    and (if ceiling is some(bound) {
      periods[at].total <= sum_at_bound(frozen, periods, at, bound)
    })
}

pub spec fn all_in_reach(frozen: [Int], periods: [Period], floor: Int?, ceiling: Int?) -> Bool {
  every at in 0..periods.size { is_in_reach(frozen, periods, floor, ceiling, at) }
}

pub spec fn is_first_out_of_reach(
  frozen: [Int],
  periods: [Period],
  floor: Int?,
  ceiling: Int?,
  at: Int,
) -> Bool {
  0 <= at < periods.size
    and not is_in_reach(frozen, periods, floor, ceiling, at)
    and all_in_reach(frozen, periods[..at], floor, ceiling)
}

pub spec fn begins_with(values: [Int], first: [Int]) -> Bool {
  first.size <= values.size and values[..first.size] == first
}

pub spec fn is_positive(readings: [F64]) -> Bool {
  every reading in readings { reading > 0.0 }
}

// Whether this is the one method that suits the indicator and the adjustment that was asked for.
pub spec fn is_called_for(method: Method, indicator: [F64]?, adjustment: Adjustment) -> Bool {
  readings = indicator else return method is :no_indicator
  match method {
    :no_indicator => false
    :proportional => adjustment is :proportional and is_positive(readings)
    :additive => adjustment is :additive
    :additive_fallback(step) => adjustment is :proportional
      and 0 <= step < readings.size
      and is_positive(readings[..step])
      and not (readings[step] > 0.0)
  }
}

// Whether the path, the frozen values and any one total add up to a safe size, without their signs.
spec fn is_modest(path: FloatPath, periods: [Period], frozen: [Int]) -> Bool {
  room = rounding.safe_size
    - rounding.gross(path.values)
    - frozen.sum(value => rounding.magnitude(value))
  room >= 0 and every period in periods { rounding.magnitude(period.total) <= room }
}

// Whether the values are the plain ones, with each from step `start` on rounded to the grain.
spec fn is_rounded_from(
  values: [Int],
  plain: [Int],
  start: Int,
  grain: Int,
  bounds: Bounds,
) -> Bool {
  0 <= start <= values.size == plain.size
    and values[..start] == plain[..start]
    and every step in start..values.size {
      multiples.is_nearest(values[step], plain[step], grain, bounds)
    }
}

spec fn has_huge(values: [Int]) -> Bool {
  any value in values { rounding.magnitude(value) > rounding.safe_size }
}
