// Laws about the harm that must never be done to an analyst's figures. They're stated without the
// definitions that the claims of `spread` use. This file has no "pub module" line, so the package's
// users can't import it.

import ./denton { Adjustment, Period }

// Nothing is lost or invented: what isn't in the unfinished period adds up to all of the totals.
pub proof fn nothing_is_lost(
  periods: [Period],
  indicator: [F64]?,
  adjustment: Adjustment,
  frozen: [Int],
  unfinished: Int,
  floor: Int?,
  ceiling: Int?,
) {
  claim if denton.spread(
    periods, indicator, adjustment, frozen, unfinished, floor, ceiling,
  ) returns series {
    0 <= unfinished <= series.values.size
      and series.values[..series.values.size - unfinished].sum()
        == periods.sum(period => period.total)
  }

  if denton.spread(
    periods, indicator, adjustment, frozen, unfinished, floor, ceiling,
  ) returns series {
    first_periods_add_up(series.values, periods, periods.size)
  }
}

proof fn first_periods_add_up(values: [Int], periods: [Period], count: Int) {
  require denton.meets_totals(values, periods), 0 <= count <= periods.size
  claim 0 <= denton.steps_in(periods[..count]) <= values.size
  claim values[..denton.steps_in(periods[..count])].sum()
    == periods[..count].sum(period => period.total)

  if count > 0 { first_periods_add_up(values, periods, count - 1) }
}

// A guess is never offered for publication, and nothing that's firm is held back.
pub proof fn no_guess_is_firm(
  periods: [Period],
  indicator: [F64]?,
  adjustment: Adjustment,
  frozen: [Int],
  unfinished: Int,
  floor: Int?,
  ceiling: Int?,
) {
  claim if denton.spread(
    periods, indicator, adjustment, frozen, unfinished, floor, ceiling,
  ) returns series {
    series.firm_values() == series.values[..max(frozen.size, series.values.size - unfinished)]
  }
}

// The bounds are never blamed for a total that could be met. `values` is any series that does so.
pub proof fn no_possible_total_is_refused(
  periods: [Period],
  indicator: [F64]?,
  adjustment: Adjustment,
  frozen: [Int],
  unfinished: Int,
  floor: Int?,
  ceiling: Int?,
  values: [Int],
) {
  require denton.meets_totals(values, periods), denton.begins_with(values, frozen)
  require every value in values[frozen.size..] {
    (floor else value) <= value <= (ceiling else value)
  }

  claim not (denton.spread(
    periods, indicator, adjustment, frozen, unfinished, floor, ceiling,
  ) fails :below_floor(_, _, _))
  claim not (denton.spread(
    periods, indicator, adjustment, frozen, unfinished, floor, ceiling,
  ) fails :above_ceiling(_, _, _))

  prove every at in 0..periods.size { denton.is_in_reach(frozen, periods, floor, ceiling, at) } by {
    start = denton.steps_in(periods[..at])
    end = start + periods[at].length
    split = min(max(start, frozen.size), end)
    sum_is_between(values[split..end], floor, ceiling)
  }
}

proof fn sum_is_between(values: [Int], floor: Int?, ceiling: Int?) {
  require every value in values { (floor else value) <= value <= (ceiling else value) }
  claim if floor is some(least) { values.size * least <= values.sum() }
  claim if ceiling is some(most) { values.sum() <= values.size * most }

  if values.size > 0 { sum_is_between(values[1..], floor, ceiling) }
}
