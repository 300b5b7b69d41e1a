// The terms that the claims are written in. They're kept apart from the code that they judge, even
// where they look like it, so that one slip can't change both. Importers may use the public
// ones in their own claims, so those take a floor and a ceiling as `spread` does.

part of denton

// These are about the input.

// The arguments of `spread` that can be at fault.
spec data Input {
  periods: [Period],
  indicator: [F64]?,
  frozen: [Int],
  unfinished: Int,
  floor: Int?,
  ceiling: Int?,
  grain: Int,
}

spec fn Input.steps(self) -> Int { steps_in(@periods) + @unfinished }

spec fn Input.firm_steps(self) -> Int { max(@frozen.size, steps_in(@periods)) }

// Whether nothing is malformed.
spec fn Input.makes_sense(self) -> Bool {
  is_well_formed(@periods, @indicator, @frozen, @unfinished)
    and are_in_order(@floor, @ceiling)
    and @grain >= 1
}

spec fn Input.has_no_fault(self) -> Bool {
  @makes_sense()
    and none_contradicted(@frozen, @periods)
    and all_in_reach(@frozen, @periods, @floor, @ceiling)
}

pub spec fn steps_in(periods: [Period]) -> Int { periods.sum(period => period.length) }

pub spec fn none_empty(periods: [Period]) -> Bool {
  every period in periods { period.length >= 1 }
}

// Whether the arguments of `spread` describe one series, which has something to set its level.
pub spec fn is_well_formed(
  periods: [Period],
  indicator: [F64]?,
  frozen: [Int],
  unfinished: Int,
) -> Bool {
  size = steps_in(periods) + unfinished
  none_empty(periods)
    and unfinished >= 0
    and frozen.size <= size <= Size.max_items()
    and (size == 0 or periods.size > 0 or frozen.size > 0)
    and if indicator is some(readings) {
      readings.size == size and every reading in readings { reading.is_finite() }
    } else {
      true
    }
}

pub spec fn are_in_order(floor: Int?, ceiling: Int?) -> Bool {
  if floor is some(least) and ceiling is some(most) { least <= most }
}

// What the values in the period at `at` add up to, or none if they stop short of its end.
pub spec fn period_sum(values: [Int], periods: [Period], at: Int) -> Int? {
  require 0 <= at < periods.size

  start = steps_in(periods[..at])
  end = start + periods[at].length
  if 0 <= start <= end <= values.size { values[start..end].sum() } else { none }
}

pub spec fn none_contradicted(frozen: [Int], periods: [Period]) -> Bool {
  every at, period in periods {
    if period_sum(frozen, periods, at) is some(sum) { sum == period.total }
  }
}

// What the period at `at` adds up to, if each of its steps that isn't frozen is at `bound`.
pub spec fn sum_at_bound(frozen: [Int], periods: [Period], at: Int, bound: Int) -> Int {
  require 0 <= at < periods.size

  start = steps_in(periods[..at])
  end = start + periods[at].length
  if 0 <= start <= end {
    own = frozen[min(start, frozen.size)..min(end, frozen.size)]
    own.sum() + (periods[at].length - own.size) * bound
  } else {
    0
  }
}

pub spec fn is_in_reach(
  frozen: [Int],
  periods: [Period],
  floor: Int?,
  ceiling: Int?,
  at: Int,
) -> Bool {
  require 0 <= at < periods.size

  (if floor is some(bound) {
    sum_at_bound(frozen, periods, at, bound) <= periods[at].total
  })
    and (if ceiling is some(bound) {
      periods[at].total <= sum_at_bound(frozen, periods, at, bound)
    })
}

pub spec fn all_in_reach(frozen: [Int], periods: [Period], floor: Int?, ceiling: Int?) -> Bool {
  every at in 0..periods.size { is_in_reach(frozen, periods, floor, ceiling, at) }
}

// These are about a series that comes back.

pub spec fn meets_totals(values: [Int], periods: [Period]) -> Bool {
  every at, period in periods { period_sum(values, periods, at) == some(period.total) }
}

pub spec fn begins_with(values: [Int], first: [Int]) -> Bool {
  first.size <= values.size and values[..first.size] == first
}

pub spec fn is_between(value: Int, floor: Int?, ceiling: Int?) -> Bool {
  (if floor is some(least) { least <= value }) and (if ceiling is some(most) { value <= most })
}

spec fn are_between(values: [Int], floor: Int?, ceiling: Int?) -> Bool {
  every value in values { is_between(value, floor, ceiling) }
}

spec fn are_marked_truly(statuses: [Status], periods: [Period], frozen: [Int]) -> Bool {
  every step, status in statuses {
    (status is :frozen) == (step < frozen.size)
      and (status is :provisional) == (step >= frozen.size and step >= steps_in(periods))
  }
}

pub spec fn is_positive(readings: [F64]) -> Bool {
  every reading in readings { reading > 0.0 }
}

// Whether this is the one method that suits the indicator and the adjustment that was asked for.
pub spec fn is_called_for(method: Method, indicator: [F64]?, adjustment: Adjustment) -> Bool {
  readings = indicator else return method is :no_indicator
  match method {
    :no_indicator => false
    :proportional => adjustment is :proportional and is_positive(readings)
    :additive => adjustment is :additive
    :additive_fallback(step) => adjustment is :proportional
      and 0 <= step < readings.size
      and is_positive(readings[..step])
      and not (readings[step] > 0.0)
  }
}

// Whether the values are the plain ones, with each from step `start` on rounded to the grain.
spec fn is_rounded_from(
  values: [Int],
  plain: [Int],
  start: Int,
  grain: Int,
  bounds: Bounds,
) -> Bool {
  0 <= start <= values.size == plain.size
    and values[..start] == plain[..start]
    and every step in start..values.size {
      multiples.is_nearest(values[step], plain[step], grain, bounds)
    }
}

// These are about refusals.

// Whether the input really has this fault, with these figures, and first at this place. Malformed
// input comes first, with the grain last of all that, then a contradiction, and then a bound.
spec fn is_deserved(refusal: Refusal, input: Input) -> Bool {
  Input { periods, indicator, frozen, unfinished, floor, ceiling, grain } = input
  match refusal {
    :empty_period(at) => is_first_empty(periods, at)
    :negative_unfinished => unfinished < 0
    :too_many_steps =>
      periods.sum(period => max(period.length, 0)) + max(unfinished, 0) > Size.max_items()
    :no_level => periods.is_empty() and frozen.is_empty() and unfinished > 0
    :indicator_size(expected, found) => expected == input.steps()
      and indicator is some(readings)
      and found == readings.size
      and found != expected
    :indicator_not_finite(step) =>
      indicator is some(readings) and is_first_not_finite(readings, step)
    :too_many_frozen(steps, count) => steps == input.steps() < frozen.size == count
    :floor_above_ceiling(least, most) =>
      floor == some(least) and ceiling == some(most) and least > most
    :grain_below_one(number) => number == grain < 1 and Input { ..input, grain: 1 }.makes_sense()
    :contradicted(_, _, _) | :below_floor(_, _, _) | :above_ceiling(_, _, _) =>
      input.makes_sense() and blames_right_total(refusal, frozen, periods, floor, ceiling)
    :out_of_range => input.has_no_fault()
  }
}

pub spec fn is_first_empty(periods: [Period], at: Int) -> Bool {
  0 <= at < periods.size and periods[at].length < 1 and none_empty(periods[..at])
}

pub spec fn is_first_not_finite(readings: [F64], step: Int) -> Bool {
  0 <= step < readings.size
    and not readings[step].is_finite()
    and every reading in readings[..step] { reading.is_finite() }
}

pub spec fn is_first_out_of_reach(
  frozen: [Int],
  periods: [Period],
  floor: Int?,
  ceiling: Int?,
  at: Int,
) -> Bool {
  0 <= at < periods.size
    and not is_in_reach(frozen, periods, floor, ceiling, at)
    and all_in_reach(frozen, periods[..at], floor, ceiling)
}

// Whether the refusal is of the first total that's contradicted, or if there's none, of the first
// that's out of reach, and has its true figures.
spec fn blames_right_total(
  refusal: Refusal,
  frozen: [Int],
  periods: [Period],
  floor: Int?,
  ceiling: Int?,
) -> Bool {
  match refusal {
    :contradicted(at, total, frozen_sum) => 0 <= at < periods.size
      and total == periods[at].total
      and period_sum(frozen, periods, at) == some(frozen_sum)
      and frozen_sum != total
      and none_contradicted(frozen, periods[..at])
    :below_floor(at, total, least) => none_contradicted(frozen, periods)
      and is_first_out_of_reach(frozen, periods, floor, ceiling, at)
      and total == periods[at].total
      and floor is some(bound)
      and total < least == sum_at_bound(frozen, periods, at, bound)
    :above_ceiling(at, total, most) => none_contradicted(frozen, periods)
      and is_first_out_of_reach(frozen, periods, floor, ceiling, at)
      and total == periods[at].total
      and ceiling is some(bound)
      and total > most == sum_at_bound(frozen, periods, at, bound)
    else => false
  }
}

// Whether the path, the frozen values and any one total add up to a safe size, without their signs.
spec fn is_modest(path: FloatPath, periods: [Period], frozen: [Int]) -> Bool {
  room = rounding.safe_size
    - rounding.gross(path.values)
    - frozen.sum(value => rounding.magnitude(value))
  room >= 0 and every period in periods { rounding.magnitude(period.total) <= room }
}

spec fn has_huge(values: [Int]) -> Bool {
  any value in values { rounding.magnitude(value) > rounding.safe_size }
}
