// Laws about the harm that must never be done to an analyst's figures. They're stated without the
// definitions that the claims of `spread` use. This file has no "pub module" line, so the package's
// users can't import it.

import ./denton { Adjustment, Period, Series }

// Nothing is lost or invented: what isn't in the unfinished period adds up to all of the totals.
pub proof fn nothing_is_lost(
  periods: [Period],
  indicator: [F64]?,
  adjustment: Adjustment,
  frozen: [Int],
  unfinished: Int,
  floor: Int?,
  ceiling: Int?,
  grain: Int,
) {
  claim if denton.spread(
    periods, indicator, adjustment, frozen, unfinished, floor, ceiling, grain,
  ) returns series {
    0 <= unfinished <= series.values.size
      and series.values[..series.values.size - unfinished].sum()
        == periods.sum(period => period.total)
  }

  if denton.spread(
    periods, indicator, adjustment, frozen, unfinished, floor, ceiling, grain,
  ) returns series {
    first_periods_add_up(series.values, periods, periods.size)
  }
}

proof fn first_periods_add_up(values: [Int], periods: [Period], count: Int) {
  require denton.meets_totals(values, periods), 0 <= count <= periods.size
  claim 0 <= denton.steps_in(periods[..count]) <= values.size
  claim values[..denton.steps_in(periods[..count])].sum()
    == periods[..count].sum(period => period.total)

  if count > 0 { first_periods_add_up(values, periods, count - 1) }
}

// A guess is never offered for publication, and nothing that's firm is held back.
pub proof fn no_guess_is_firm(
  periods: [Period],
  indicator: [F64]?,
  adjustment: Adjustment,
  frozen: [Int],
  unfinished: Int,
  floor: Int?,
  ceiling: Int?,
  grain: Int,
) {
  claim if denton.spread(
    periods, indicator, adjustment, frozen, unfinished, floor, ceiling, grain,
  ) returns series {
    series.firm_values() == series.values[..max(frozen.size, series.values.size - unfinished)]
  }

  if denton.spread(
    periods, indicator, adjustment, frozen, unfinished, floor, ceiling, grain,
  ) returns series {
    firm_ends_at(series, max(frozen.size, series.values.size - unfinished))
  }
}

proof fn firm_ends_at(series: Series, end: Int) {
  require 0 <= end <= series.values.size == series.statuses.size
  require every step, status in series.statuses { (status is :provisional) == (step >= end) }
  claim series.firm_values() == series.values[..end]
}

// Round numbers never disturb a firm figure or a label, and never move a guess by a whole grain.
pub proof fn grain_only_blurs_guesses(
  periods: [Period],
  indicator: [F64]?,
  adjustment: Adjustment,
  frozen: [Int],
  unfinished: Int,
  floor: Int?,
  ceiling: Int?,
  grain: Int,
) {
  claim if denton.spread(
    periods, indicator, adjustment, frozen, unfinished, floor, ceiling, grain,
  ) returns series {
    denton.spread(periods, indicator, adjustment, frozen, unfinished, floor, ceiling) returns plain
      and series.method == plain.method
      and series.statuses == plain.statuses
      and every step, value in series.values {
        -grain < value - plain.values[step] < grain
          and (value == plain.values[step] or series.statuses[step] is :provisional)
      }
  }
}

// The bounds are never blamed for a total that could be met. `values` is any series that does so.
pub proof fn no_possible_total_is_refused(
  periods: [Period],
  indicator: [F64]?,
  adjustment: Adjustment,
  frozen: [Int],
  unfinished: Int,
  floor: Int?,
  ceiling: Int?,
  grain: Int,
  values: [Int],
) {
  require denton.meets_totals(values, periods), denton.begins_with(values, frozen)
  require every value in values[frozen.size..] {
    (floor else value) <= value <= (ceiling else value)
  }

  claim not (denton.spread(
    periods, indicator, adjustment, frozen, unfinished, floor, ceiling, grain,
  ) fails :below_floor(_, _, _))
  claim not (denton.spread(
    periods, indicator, adjustment, frozen, unfinished, floor, ceiling, grain,
  ) fails :above_ceiling(_, _, _))

  prove every at in 0..periods.size { denton.is_in_reach(frozen, periods, floor, ceiling, at) } by {
    start = denton.steps_in(periods[..at])
    end = start + periods[at].length
    split = min(max(start, frozen.size), end)
    sum_is_between(values[split..end], floor, ceiling)
  }
}

proof fn sum_is_between(values: [Int], floor: Int?, ceiling: Int?) {
  require every value in values { (floor else value) <= value <= (ceiling else value) }
  claim if floor is some(least) { values.size * least <= values.sum() }
  claim if ceiling is some(most) { values.sum() <= values.size * most }

  if values.size > 0 { sum_is_between(values[1..], floor, ceiling) }
}
