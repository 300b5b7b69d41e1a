// Laws about the harm that must never be done to an analyst's figures. They're stated without the
// definitions that the claims of `spread` use. This file has no "pub module" line, so the package's
// users can't import it.

import ./denton { Adjustment, Period }

// Nothing is lost or invented: what isn't in the unfinished period adds up to all of the totals.
pub proof fn nothing_is_lost(
  periods: [Period],
  indicator: [F64]?,
  adjustment: Adjustment,
  frozen: [Int],
  unfinished: Int,
) {
  claim if denton.spread(periods, indicator, adjustment, frozen, unfinished) returns series {
    0 <= unfinished <= series.values.size
      and series.values[..series.values.size - unfinished].sum()
        == periods.sum(period => period.total)
  }

  if denton.spread(periods, indicator, adjustment, frozen, unfinished) returns series {
    first_periods_add_up(series.values, periods, periods.size)
  }
}

proof fn first_periods_add_up(values: [Int], periods: [Period], count: Int) {
  require denton.meets_totals(values, periods), 0 <= count <= periods.size
  claim 0 <= denton.steps_in(periods[..count]) <= values.size
  claim values[..denton.steps_in(periods[..count])].sum()
    == periods[..count].sum(period => period.total)

  if count > 0 { first_periods_add_up(values, periods, count - 1) }
}

// A guess is never offered for publication, and nothing that's firm is held back.
pub proof fn no_guess_is_firm(
  periods: [Period],
  indicator: [F64]?,
  adjustment: Adjustment,
  frozen: [Int],
  unfinished: Int,
) {
  claim if denton.spread(periods, indicator, adjustment, frozen, unfinished) returns series {
    series.firm_values() == series.values[..max(frozen.size, series.values.size - unfinished)]
  }
}
