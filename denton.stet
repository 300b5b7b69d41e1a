// Spreads totals over periods of uneven length into a smooth finer series of whole numbers, by
// Denton benchmarking.
//
// Time is counted in steps, such as days or months, from 0 at the start of the first period. Each
// period begins where the one before it ends.

pub module

must not panic

import ./afresh
import ./bounded { Corridor }
import ./bounds { Bounds }
import ./multiples
import ./overall
import ./paths { FloatPath, Span }
import ./rounding
import ./smoothing
import ./steady { Guide }

// A run of `length` steps, whose values have to add up to `total`.
pub data Period { length: Int, total: Int }

// Which of an indicator's movements to preserve: its rates of growth, or its rises and falls. An
// additive indicator has to be in the same units as the totals.
pub type Adjustment = proportional | additive

// How a series was made.
pub type Method =
  | no_indicator
  | proportional
  | additive
  // Proportional adjustment was asked for, but the indicator isn't positive, first at this step.
  | additive_fallback(step: Int)

Method is Shown {
  fn text(self) -> Text {
    match self {
      :no_indicator => "smoothed with no indicator"
      :proportional => "proportional adjustment"
      :additive => "additive adjustment"
      :additive_fallback(step) =>
        "additive fallback, as the indicator isn't positive at step {step}"
    }
  }
}

// How far a value can be relied on.
pub type Status =
  // It was passed in as published history.
  | frozen
  // Its period adds up to a total. Later totals may still reshape that period, until it's frozen.
  | benchmarked
  // It's in the unfinished period, and is only an extrapolation.
  | provisional

// The fine series, with a value and a status for each step.
pub data Series { values: List<Int>, statuses: List<Status>, method: Method }

// Returns the values before the first provisional one. Once they've been published, pass them as
// `frozen`.
pub fn Series.firm_values(self) -> List<Int> {
  copy @values.first_items(@statuses.find(:provisional) else @statuses.size)
}

// Why the input couldn't be spread. Periods and steps are numbered from 0.
pub type Refusal =
  | empty_period(period: Int)
  | negative_unfinished
  | too_many_steps
  // There are steps to fill, but no total or frozen value says how large they are.
  | no_level
  | indicator_size(expected: Int, found: Int)
  | indicator_not_finite(step: Int)
  | too_many_frozen(steps: Int, frozen: Int)
  // Every step of this period is frozen, and the values don't add up to its total.
  | contradicted(period: Int, total: Int, frozen_sum: i128)
  | out_of_range
  | floor_above_ceiling(floor: Int, ceiling: Int)
  // The period's frozen values, with a bound for each of its other steps, put its total out of
  // reach.
  | below_floor(period: Int, total: Int, least: i128)
  | above_ceiling(period: Int, total: Int, most: i128)
  | grain_below_one(grain: Int)

Refusal is Shown {
  fn text(self) -> Text {
    match self {
      :empty_period(period) => "period {period} has to have at least one step"
      :negative_unfinished => "the unfinished period can't have a negative number of steps"
      :too_many_steps => "the series has more steps than a list can hold"
      :no_level => "an unfinished period needs a total or a frozen value before it"
      :indicator_size(expected, found) =>
        "the indicator's size is {found}, but should be {expected}"
      :indicator_not_finite(step) => "the indicator isn't a finite number at step {step}"
      :too_many_frozen(steps, frozen) =>
        "{frozen} values are frozen, but the series' size is {steps}"
      :contradicted(period, total, frozen_sum) =>
        "period {period} has a total of {total}, but its frozen values add up to {frozen_sum}"
      :out_of_range => "the series needs a number that's too large to represent"
      :floor_above_ceiling(floor, ceiling) =>
        "the floor of {floor} is above the ceiling of {ceiling}"
      :below_floor(period, total, least) =>
        "period {period} has a total of {total}, but the floor makes it at least {least}"
      :above_ceiling(period, total, most) =>
        "period {period} has a total of {total}, but the ceiling makes it at most {most}"
      :grain_below_one(grain) => "the grain is {grain}, but has to be at least 1"
    }
  }
}

// Returns the series that best preserves the indicator's movements, while its values add up to each
// period's total. The indicator has a value for each step. With none, the series is as level as it
// can be.
//
// `frozen` is the history that's been published, from step 0 on. It may end partway through a
// period. The series begins with those values, and carries on smoothly from the last of them.
// That was rounded, so its steady value is used instead if it's less than 1 away. Where carrying
// on would make later figures swing, a proportional series starts afresh. README.md has both rules.
//
// `unfinished` is the number of steps after the last period, which have no total yet. They keep the
// latest ratio to the indicator, or the latest difference from it. If the last period is frozen in
// part, they keep its overall ratio or difference.
//
// No value that isn't frozen is below `floor` or above `ceiling`. The benchmarked values are the
// best that those allow, and a provisional one is cut to the bound that it would pass.
//
// Each provisional value then becomes the nearest multiple of `grain` inside the bounds, if there
// is one. A tie goes away from zero.
pub fn spread(
  periods: [Period],
  indicator: [F64]? = none,
  adjustment: Adjustment = :proportional,
  frozen: [Int] = [],
  unfinished: Int = 0,
  floor: Int? = none,
  ceiling: Int? = none,
  grain: Int = 1,
) -> Series fails Refusal {
  claim if succeeds {
    result.values.size == result.statuses.size == steps_in(periods) + unfinished
  }

  claim if succeeds { meets_totals(result.values, periods) }
  claim if succeeds { begins_with(result.values, frozen) }
  claim if succeeds {
    every value in result.values[frozen.size..] { is_between(value, floor, ceiling) }
  }

  claim if succeeds { is_called_for(result.method, indicator, adjustment) }
  claim if succeeds { none_contradicted(frozen, periods) }
  claim if succeeds {
    every step, status in result.statuses {
      (status is :frozen) == (step < frozen.size)
        and (status is :provisional) == (step >= frozen.size and step >= steps_in(periods))
    }
  }

  // Input that makes sense is refused only for a contradiction, for a total that's out of reach, or
  // for a number that's too large.
  spec makes_sense = is_well_formed(periods, indicator, frozen, unfinished)
    and are_in_order(floor, ceiling)
    and grain >= 1
  claim if succeeds { makes_sense }
  claim if makes_sense {
    if not none_contradicted(frozen, periods) {
      fails :contradicted(_, _, _)
    } else if all_in_reach(frozen, periods, floor, ceiling) {
      succeeds or fails :out_of_range
    } else {
      fails :below_floor(_, _, _) or fails :above_ceiling(_, _, _)
    }
  }

  // The grain only rounds the provisional values of a series that's found without it.
  spec firm = max(frozen.size, steps_in(periods))
  claim if succeeds {
    bounds = Bounds { floor, ceiling }
    path = find_path(periods, frozen, result.values.size, indicator, adjustment, bounds).0
    round_path(path, periods, frozen, bounds) returns plain
      and is_rounded_from(result.values, plain, firm, grain, bounds)
  }

  // A number is too large only if the input or the unrounded path has a huge one, or if a grain has
  // to round one.
  claim if fails :out_of_range { makes_sense }
  claim if fails :out_of_range {
    bounds = Bounds { floor, ceiling }
    size = steps_in(periods) + unfinished
    path = find_path(periods, frozen, size, indicator, adjustment, bounds).0
    not is_modest(path, periods, frozen)
      or (grain > 1
        and round_path(path, periods, frozen, bounds) returns plain
        and has_huge(plain[firm..]))
  }

  claim if fails :contradicted(at, total, frozen_sum) {
    0 <= at < periods.size
      and total == periods[at].total
      and period_sum(frozen, periods, at) == some(frozen_sum)
      and frozen_sum != total
      and none_contradicted(frozen, periods[..at])
  }

  claim if fails :below_floor(at, total, least) {
    is_first_out_of_reach(frozen, periods, floor, ceiling, at)
      and total == periods[at].total
      and floor is some(bound)
      and total < least == sum_at_bound(frozen, periods, at, bound)
  }

  claim if fails :above_ceiling(at, total, most) {
    is_first_out_of_reach(frozen, periods, floor, ceiling, at)
      and total == periods[at].total
      and ceiling is some(bound)
      and total > most == sum_at_bound(frozen, periods, at, bound)
  }

  // Malformed input is refused for a fault that it really has, at the first place that has it.
  claim if fails :contradicted(_, _, _) { makes_sense }
  claim if fails :below_floor(_, _, _) or fails :above_ceiling(_, _, _) { makes_sense }
  claim if fails :empty_period(at) { is_first_empty(periods, at) }
  claim if fails :negative_unfinished { unfinished < 0 }
  claim if fails :too_many_steps {
    periods.sum(period => max(period.length, 0)) + max(unfinished, 0) > Size.max_items()
  }

  claim if fails :no_level { periods.is_empty() and frozen.is_empty() and unfinished > 0 }
  claim if fails :indicator_size(expected, found) {
    expected == steps_in(periods) + unfinished
      and indicator is some(readings)
      and found == readings.size
      and found != expected
  }

  claim if fails :indicator_not_finite(step) {
    indicator is some(readings) and is_first_not_finite(readings, step)
  }

  claim if fails :too_many_frozen(steps, count) {
    steps == steps_in(periods) + unfinished and count == frozen.size and count > steps
  }

  claim if fails :floor_above_ceiling(least, most) {
    floor == some(least) and ceiling == some(most) and least > most
  }

  // A bad grain is reported just when nothing else is malformed.
  claim if fails :grain_below_one(number) { number == grain }
  claim (fails :grain_below_one(_))
    == (grain < 1
      and is_well_formed(periods, indicator, frozen, unfinished)
      and are_in_order(floor, ceiling))

  finished = count_steps(periods)
  if unfinished < 0 { fail :negative_unfinished }
  size = add_steps(finished, unfinished)
  if size > 0 and periods.is_empty() and frozen.is_empty() { fail :no_level }
  if indicator is some(readings) { check_indicator(readings, size) }
  if frozen.size > size { fail :too_many_frozen(size, frozen.size) }
  if floor is some(least) and ceiling is some(most) and least > most {
    fail :floor_above_ceiling(least, most)
  }

  if grain < 1 { fail :grain_below_one(grain) }

  bounds = Bounds { floor, ceiling }
  check_frozen(frozen, periods)
  check_reach(frozen, periods, bounds)

  (path, method) = find_path(periods, frozen, size, indicator, adjustment, bounds)
  var values = round_path(path, periods, frozen, bounds)
  round_to_grain(edit values, max(frozen.size, finished), grain, bounds)
  Series {
    values,
    statuses: List.filled_by(size, step => status_at(step, frozen.size, finished)),
    method,
  }
}

fn status_at(step: Int, frozen_steps: Size, finished_steps: Size) -> Status {
  if step < frozen_steps { return :frozen }
  if step < finished_steps { :benchmarked } else { :provisional }
}

fn count_steps(periods: [Period]) -> Size fails Refusal {
  claim succeeds == (none_empty(periods) and steps_in(periods) <= Size.max_items())
  claim if succeeds { result == steps_in(periods) }
  claim succeeds or fails :empty_period(_) or fails :too_many_steps
  claim if fails :empty_period(at) { is_first_empty(periods, at) }
  claim if fails :too_many_steps {
    periods.sum(period => max(period.length, 0)) > Size.max_items()
  }

  var count: Size = 0
  for at, period in periods {
    invariant count == steps_in(periods[..at]) <= Size.max_items() and none_empty(periods[..at])

    if period.length < 1 { fail :empty_period(at) }
    count = add_steps(count, period.length)
  }

  count
}

fn add_steps(count: Size, more: Int) -> Size fails Refusal {
  require more >= 0

  if more > Size.max_items() - count { fail :too_many_steps }
  count + more
}

fn check_indicator(readings: [F64], size: Size) fails Refusal {
  if readings.size != size { fail :indicator_size(size, readings.size) }
  if readings.find_where(reading => not reading.is_finite()) is some(step) {
    fail :indicator_not_finite(step)
  }
}

fn check_frozen(frozen: [Int], periods: [Period]) fails Refusal {
  proved require none_empty(periods)
  claim succeeds == none_contradicted(frozen, periods)
  claim succeeds or fails :contradicted(_, _, _)
  claim if fails :contradicted(at, total, frozen_sum) {
    0 <= at < periods.size
      and total == periods[at].total
      and period_sum(frozen, periods, at) == some(frozen_sum)
      and frozen_sum != total
      and none_contradicted(frozen, periods[..at])
  }

  var start = 0
  for at, period in periods {
    invariant start == steps_in(periods[..at]) and none_contradicted(frozen, periods[..at])

    if period.length > frozen.size - start { return }
    frozen_sum = rounding.wide_sum(frozen[start..start + period.length])
    if frozen_sum != period.total { fail :contradicted(at, period.total, frozen_sum) }
    start += period.length
  }
}

fn check_reach(frozen: [Int], periods: [Period], bounds: Bounds) fails Refusal {
  proved require none_empty(periods) and steps_in(periods) <= Size.max_items()
  proved require none_contradicted(frozen, periods)
  claim succeeds == all_in_reach(frozen, periods, bounds.floor, bounds.ceiling)
  claim succeeds or fails :below_floor(_, _, _) or fails :above_ceiling(_, _, _)
  claim if fails :below_floor(at, total, least) {
    is_first_out_of_reach(frozen, periods, bounds.floor, bounds.ceiling, at)
      and total == periods[at].total
      and bounds.floor is some(bound)
      and total < least == sum_at_bound(frozen, periods, at, bound)
  }

  claim if fails :above_ceiling(at, total, most) {
    is_first_out_of_reach(frozen, periods, bounds.floor, bounds.ceiling, at)
      and total == periods[at].total
      and bounds.ceiling is some(bound)
      and total > most == sum_at_bound(frozen, periods, at, bound)
  }

  if bounds == Bounds {} { return }
  var start = 0
  for at, Period { length, total } in periods {
    invariant start == steps_in(periods[..at])
    invariant all_in_reach(frozen, periods[..at], bounds.floor, bounds.ceiling)

    own = frozen[min(start, frozen.size)..min(start + length, frozen.size)]
    frozen_sum = rounding.wide_sum(own)
    others = i128(length - own.size)
    if bounds.floor is some(floor) {
      least = frozen_sum + others * floor
      if total < least { fail :below_floor(at, total, least) }
    }

    if bounds.ceiling is some(ceiling) {
      most = frozen_sum + others * ceiling
      if total > most { fail :above_ceiling(at, total, most) }
    }

    start += length
  }
}

// Returns the last frozen step with its guide period, which is the one that it's in, or else the
// last. Returns none if nothing is frozen, or there's no period.
fn guide_of(periods: [Period], frozen: [Int]) -> Guide? {
  proved require none_empty(periods) and steps_in(periods) <= Size.max_items()
  claim (result is none) == (frozen.is_empty() or periods.is_empty())
  claim if result is some(guide) {
    guide.step == frozen.size - 1
      and guide.published == frozen[guide.step]
      and guide.end <= steps_in(periods)
  }

  published = try frozen.last()
  var start = 0
  for at, period in periods {
    invariant start == steps_in(periods[..at]) and (at < periods.size or at == 0)

    end = start + period.length
    if end >= frozen.size or at + 1 == periods.size {
      return Guide { step: frozen.size - 1, published, start, end, total: period.total }
    }

    start = end
  }

  none
}

// Returns the sums that the path has to meet. The last frozen step is a span of its own, with
// `steady_value` if there is one, and nothing before it matters. A period that's partly frozen is
// left with the rest of its steps, and what its published values leave of its total.
fn spans_of(periods: [Period], frozen: [Int], steady_value: F64? = none) -> List<Span> {
  proved require none_empty(periods) and steps_in(periods) <= Size.max_items()
  claim paths.fit_in(result, max(frozen.size, steps_in(periods)))
  claim if frozen.last() is some(value) {
    result.first() is some(span)
      and span.start + 1 == span.end == frozen.size
      and identical(span.total, steady_value else F64(value))
  }

  var spans = List<Span>()
  if frozen.last() is some(value) {
    spans.push(Span {
      start: frozen.size - 1,
      end: frozen.size,
      total: steady_value else F64(value),
    })
  }

  var start = 0
  for at, period in periods {
    invariant start == steps_in(periods[..at])

    end = start + period.length
    if end > frozen.size {
      rest = period.total - rounding.wide_sum(frozen[min(start, frozen.size)..])
      spans.push(Span { start: max(start, frozen.size), end, total: F64(rest) })
    }

    start = end
  }

  spans
}

// Returns the unrounded path, and how it was found.
fn find_path(
  periods: [Period],
  frozen: [Int],
  size: Size,
  indicator: [F64]?,
  adjustment: Adjustment,
  bounds: Bounds,
) -> (FloatPath, Method) {
  proved require none_empty(periods)
    and max(frozen.size, steps_in(periods)) <= size <= Size.max_items()
  proved require if indicator is some(readings) { readings.size == size }

  // The method that's reported is the one that was used.
  claim (smoothing.proportional_path called) == (result.1 is :proportional)
  claim (smoothing.additive_path called) == (result.1 is :additive | :additive_fallback(_))
  claim if overall.keep_share called { result.1 is :no_indicator }
  claim if overall.keep_ratio called { result.1 is :proportional }
  claim if overall.keep_difference called { result.1 is :additive | :additive_fallback(_) }

  var (path, method) = smoothest_path(periods, frozen, size, indicator, adjustment, bounds)
  finished = periods.sum(period => period.length)

  // The last period is frozen in part, and provisional steps follow it.
  if guide_of(periods, frozen) is some(guide)
      and guide.end == finished
      and frozen.size < finished < size {
    match indicator {
      none => overall.keep_share(edit path, guide)
      some(readings) if method is :proportional => overall.keep_ratio(edit path, guide, readings)
      some(readings) => overall.keep_difference(edit path, guide, readings)
    }
  }

  (Corridor { start: max(frozen.size, finished), bounds: bounds.in_floats() }.cut(path), method)
}

// Returns the path that meets the totals inside the bounds, and then keeps its latest ratio or
// difference, whatever the bounds are.
fn smoothest_path(
  periods: [Period],
  frozen: [Int],
  size: Size,
  indicator: [F64]?,
  adjustment: Adjustment,
  bounds: Bounds,
) -> (FloatPath, Method) {
  proved require none_empty(periods)
    and max(frozen.size, steps_in(periods)) <= size <= Size.max_items()
  proved require if indicator is some(readings) { readings.size == size }

  // No path carries on from a number that's 1 or more from the last published value.
  claim before smoothing.even_path(spans, _, _) { starts_near(spans, frozen) }
  claim before smoothing.additive_path(spans, _, _, _) { starts_near(spans, frozen) }
  claim before smoothing.proportional_path(spans, readings, first_ratio, _) {
    (starts_near(spans, frozen) or afresh.is_needed returned true)
      and if first_ratio is some(ratio) {
        0 < frozen.size <= readings.size
          and is_near_last(ratio.times(readings[frozen.size - 1]), frozen)
      }
  }

  if frozen.last() is some(published) {
    proof steady.is_within_one_of_itself(published)
  }

  guide = guide_of(periods, frozen)
  corridor = Corridor { start: frozen.size, bounds: bounds.in_floats() }
  readings = indicator else {
    value = guide.map(found => steady.even_value(found)) else none
    return (smoothing.even_path(spans_of(periods, frozen, value), size, corridor), :no_indicator)
  }

  method = method_for(readings, adjustment)
  if method is :proportional {
    var spans = spans_of(periods, frozen)
    var ratio = guide.map(found => steady.ratio(found, readings)) else none
    if not frozen.is_empty()
        and spans.get(1) is some(open)
        and afresh.is_needed(readings[open.start..open.end]) {
      spans.remove(0)
      ratio = none
    }

    return (smoothing.proportional_path(spans, readings, ratio, corridor), method)
  }

  estimate = guide.map(found => steady.additive_value(found, readings)) else none
  spans = spans_of(periods, frozen, estimate?.value)
  (smoothing.additive_path(spans, readings, estimate?.error else 0.0, corridor), method)
}

fn method_for(readings: [F64], adjustment: Adjustment) -> Method {
  if adjustment is :additive { return :additive }
  step = readings.find_where(reading => not (reading > 0.0)) else return :proportional
  :additive_fallback(step)
}

// Returns the frozen values, and then the rest of the path in whole numbers.
fn round_path(path: FloatPath, periods: [Period], frozen: [Int], bounds: Bounds) -> List<Int>
    fails Refusal {
  proved require none_empty(periods) and max(frozen.size, steps_in(periods)) <= path.values.size
  proved require none_contradicted(frozen, periods)
  proved require all_in_reach(frozen, periods, bounds.floor, bounds.ceiling)
  claim if succeeds {
    result.size == path.values.size and meets_totals(result, periods)
  }

  claim if succeeds {
    begins_with(result, frozen) and bounds.allow_all(result[frozen.size..])
  }

  claim if is_modest(path, periods, frozen) { succeeds }
  claim succeeds or fails :out_of_range

  var values = copy frozen, start = 0
  values.reserve(path.values.size - frozen.size)
  for at, period in periods {
    invariant start == steps_in(periods[..at]) and values.size == max(start, frozen.size)
    invariant begins_with(values, frozen) and meets_totals(values, periods[..at])
    invariant bounds.allow_all(values[frozen.size..])

    end = start + period.length
    if end > values.size {
      rest = period.total - rounding.wide_sum(values[start..])
      first = values.size
      prove rounding.magnitude(values[start..].sum())
          <= frozen.sum(value => rounding.magnitude(value)) by {
        tail_within_gross(frozen, min(start, frozen.size))
        prove values[start..] == frozen[min(start, frozen.size)..]
      }

      rounded =
        rounding.round_to_total(path.values[first..end], path.errors[first..end], rest, bounds)
      values.append(rounded else fail :out_of_range)
    }

    start = end
  }

  provisional = rounding.round(path.values[values.size..], path.errors[values.size..], bounds)
  values.append(provisional else fail :out_of_range)
  values
}

// Rounds each value from step `start` on, by itself.
fn round_to_grain(edit values: List<Int>, start: Size, grain: Int, bounds: Bounds) fails Refusal {
  proved require grain >= 1 and start <= values.size and bounds.allow_all(values[start..])
  claim if succeeds { is_rounded_from(values, old values, start, grain, bounds) }
  claim succeeds or (fails :out_of_range and grain > 1 and has_huge((old values)[start..]))

  if grain == 1 { return }
  for step in start..values.size {
    values[step] = multiples.nearest(values[step], grain, bounds) else fail :out_of_range
  }
}

// The claims above are written in terms of these definitions.

pub spec fn steps_in(periods: [Period]) -> Int { periods.sum(period => period.length) }

pub spec fn none_empty(periods: [Period]) -> Bool {
  every period in periods { period.length >= 1 }
}

pub spec fn is_first_empty(periods: [Period], at: Int) -> Bool {
  0 <= at < periods.size and periods[at].length < 1 and none_empty(periods[..at])
}

pub spec fn is_first_not_finite(readings: [F64], step: Int) -> Bool {
  0 <= step < readings.size
    and not readings[step].is_finite()
    and every reading in readings[..step] { reading.is_finite() }
}

// Whether the arguments of `spread` describe one series, which has something to set its level.
pub spec fn is_well_formed(
  periods: [Period],
  indicator: [F64]?,
  frozen: [Int],
  unfinished: Int,
) -> Bool {
  size = steps_in(periods) + unfinished
  none_empty(periods)
    and unfinished >= 0
    and frozen.size <= size <= Size.max_items()
    and (size == 0 or periods.size > 0 or frozen.size > 0)
    and if indicator is some(readings) {
      readings.size == size and every reading in readings { reading.is_finite() }
    } else {
      true
    }
}

// What the values in the period at `at` add up to, or none if they stop short of its end.
pub spec fn period_sum(values: [Int], periods: [Period], at: Int) -> Int? {
  require 0 <= at < periods.size

  start = steps_in(periods[..at])
  end = start + periods[at].length
  if 0 <= start <= end <= values.size { values[start..end].sum() } else { none }
}

pub spec fn meets_totals(values: [Int], periods: [Period]) -> Bool {
  every at, period in periods { period_sum(values, periods, at) == some(period.total) }
}

pub spec fn none_contradicted(frozen: [Int], periods: [Period]) -> Bool {
  every at, period in periods {
    if period_sum(frozen, periods, at) is some(sum) { sum == period.total }
  }
}

pub spec fn are_in_order(floor: Int?, ceiling: Int?) -> Bool {
  if floor is some(least) and ceiling is some(most) { least <= most }
}

pub spec fn is_between(value: Int, floor: Int?, ceiling: Int?) -> Bool {
  (if floor is some(least) { least <= value }) and (if ceiling is some(most) { value <= most })
}

// What the period at `at` adds up to, if each of its steps that isn't frozen is at `bound`.
pub spec fn sum_at_bound(frozen: [Int], periods: [Period], at: Int, bound: Int) -> Int {
  require 0 <= at < periods.size

  start = steps_in(periods[..at])
  end = start + periods[at].length
  if 0 <= start <= end {
    own = frozen[min(start, frozen.size)..min(end, frozen.size)]
    own.sum() + (periods[at].length - own.size) * bound
  } else {
    0
  }
}

pub spec fn is_in_reach(
  frozen: [Int],
  periods: [Period],
  floor: Int?,
  ceiling: Int?,
  at: Int,
) -> Bool {
  require 0 <= at < periods.size

  (if floor is some(bound) {
    sum_at_bound(frozen, periods, at, bound) <= periods[at].total
  })
    and (if ceiling is some(bound) {
      periods[at].total <= sum_at_bound(frozen, periods, at, bound)
    })
}

pub spec fn all_in_reach(frozen: [Int], periods: [Period], floor: Int?, ceiling: Int?) -> Bool {
  every at in 0..periods.size { is_in_reach(frozen, periods, floor, ceiling, at) }
}

pub spec fn is_first_out_of_reach(
  frozen: [Int],
  periods: [Period],
  floor: Int?,
  ceiling: Int?,
  at: Int,
) -> Bool {
  0 <= at < periods.size
    and not is_in_reach(frozen, periods, floor, ceiling, at)
    and all_in_reach(frozen, periods[..at], floor, ceiling)
}

pub spec fn begins_with(values: [Int], first: [Int]) -> Bool {
  first.size <= values.size and values[..first.size] == first
}

pub spec fn is_positive(readings: [F64]) -> Bool {
  every reading in readings { reading > 0.0 }
}

// Whether this is the one method that suits the indicator and the adjustment that was asked for.
pub spec fn is_called_for(method: Method, indicator: [F64]?, adjustment: Adjustment) -> Bool {
  readings = indicator else return method is :no_indicator
  match method {
    :no_indicator => false
    :proportional => adjustment is :proportional and is_positive(readings)
    :additive => adjustment is :additive
    :additive_fallback(step) => adjustment is :proportional
      and 0 <= step < readings.size
      and is_positive(readings[..step])
      and not (readings[step] > 0.0)
  }
}

// Whether the path starts at the last frozen step, if there is one, and less than 1 from its value.
spec fn starts_near(spans: [Span], frozen: [Int]) -> Bool {
  frozen.is_empty()
    or (spans.first() is some(span)
      and span.start + 1 == span.end == frozen.size
      and is_near_last(span.total, frozen))
}

spec fn is_near_last(value: F64, frozen: [Int]) -> Bool {
  frozen.last() is some(published) and steady.is_within_one(value, published)
}

// Whether the path, the frozen values and any one total add up to a safe size, without their signs.
spec fn is_modest(path: FloatPath, periods: [Period], frozen: [Int]) -> Bool {
  room = rounding.safe_size
    - rounding.gross(path.values)
    - frozen.sum(value => rounding.magnitude(value))
  room >= 0 and every period in periods { rounding.magnitude(period.total) <= room }
}

// Whether the values are the plain ones, with each from step `start` on rounded to the grain.
spec fn is_rounded_from(
  values: [Int],
  plain: [Int],
  start: Int,
  grain: Int,
  bounds: Bounds,
) -> Bool {
  0 <= start <= values.size == plain.size
    and values[..start] == plain[..start]
    and every step in start..values.size {
      multiples.is_nearest(values[step], plain[step], grain, bounds)
    }
}

spec fn has_huge(values: [Int]) -> Bool {
  any value in values { rounding.magnitude(value) > rounding.safe_size }
}

proof fn tail_within_gross(values: [Int], start: Int) {
  require 0 <= start <= values.size
  claim rounding.magnitude(values[start..].sum()) <= values.sum(value => rounding.magnitude(value))

  if values.size > 0 { tail_within_gross(values[1..], max(start - 1, 0)) }
}
