// Refuses input that's malformed, or whose totals can't be met.

part of denton

fn count_steps(periods: [Period]) -> Size fails Refusal {
  claim succeeds == (none_empty(periods) and steps_in(periods) <= Size.max_items())
  claim if succeeds { result == steps_in(periods) }
  claim succeeds or fails :empty_period(_) or fails :too_many_steps
  claim if fails :empty_period(at) { is_first_empty(periods, at) }
  claim if fails :too_many_steps {
    periods.sum(period => max(period.length, 0)) > Size.max_items()
  }

  var count: Size = 0
  for at, period in periods {
    invariant count == steps_in(periods[..at]) <= Size.max_items() and none_empty(periods[..at])

    if period.length < 1 { fail :empty_period(at) }
    count = add_steps(count, period.length)
  }

  count
}

// Returns the number of steps in the whole series, if the other arguments fit the finished ones.
fn check_layout(finished: Size, unfinished: Int, indicator: [F64]?, frozen: [Int]) -> Size
    fails Refusal {
  if unfinished < 0 { fail :negative_unfinished }
  size = add_steps(finished, unfinished)
  if size > 0 and finished == 0 and frozen.is_empty() { fail :no_level }
  if indicator is some(readings) { check_indicator(readings, size) }
  if frozen.size > size { fail :too_many_frozen(size, frozen.size) }
  size
}

fn add_steps(count: Size, more: Int) -> Size fails Refusal {
  require more >= 0

  if more > Size.max_items() - count { fail :too_many_steps }
  count + more
}

fn check_indicator(readings: [F64], size: Size) fails Refusal {
  if readings.size != size { fail :indicator_size(size, readings.size) }
  if readings.find_where(reading => not reading.is_finite()) is some(step) {
    fail :indicator_not_finite(step)
  }
}

fn check_frozen(frozen: [Int], periods: [Period]) fails Refusal {
  proved require none_empty(periods) and steps_in(periods) <= Size.max_items()
  claim succeeds == none_contradicted(frozen, periods)
  claim if fails refusal {
    refusal is :contradicted(_, _, _) and blames_right_total(refusal, frozen, periods, none, none)
  }

  for period in placed(periods) {
    invariant _rest.periods == periods and none_contradicted(frozen, periods[.._rest.index])

    if period.end > frozen.size { return }
    frozen_sum = rounding.wide_sum(frozen[period.start..period.end])
    if frozen_sum != period.total { fail :contradicted(period.index, period.total, frozen_sum) }
  }
}

fn check_reach(frozen: [Int], periods: [Period], bounds: Bounds) fails Refusal {
  proved require none_empty(periods) and steps_in(periods) <= Size.max_items()
  proved require none_contradicted(frozen, periods)
  claim succeeds == all_in_reach(frozen, periods, bounds.floor, bounds.ceiling)
  claim if fails refusal {
    blames_right_total(refusal, frozen, periods, bounds.floor, bounds.ceiling)
  }

  if bounds == Bounds {} { return }
  for period in placed(periods) {
    invariant _rest.periods == periods
    invariant all_in_reach(frozen, periods[.._rest.index], bounds.floor, bounds.ceiling)

    own = frozen_in(period, frozen)
    frozen_sum = rounding.wide_sum(own)
    others = i128(period.length() - own.size)
    if bounds.floor is some(floor) {
      least = frozen_sum + others * floor
      if period.total < least { fail :below_floor(period.index, period.total, least) }
    }

    if bounds.ceiling is some(ceiling) {
      most = frozen_sum + others * ceiling
      if period.total > most { fail :above_ceiling(period.index, period.total, most) }
    }
  }
}
