// Spreads totals over periods of uneven length into a smooth finer series of whole numbers, by
// Denton benchmarking.
//
// Time is counted in steps, such as days or months, from 0 at the start of the first period. Each
// period begins where the one before it ends.

pub module

import ./rounding
import ./smoothing { Span }

// A run of `length` steps, whose values have to add up to `total`.
pub data Period { length: Int, total: Int }

// The fine series, with a value for each step.
pub data Series { values: List<Int> }

// Why the input couldn't be spread. Periods and steps are numbered from 0.
pub type Refusal = empty_period(period: Int) | too_many_steps | out_of_range

Refusal is Shown {
  fn text(self) -> Text {
    match self {
      :empty_period(period) => "period {period} has to have at least one step"
      :too_many_steps => "the series has more steps than a list can hold"
      :out_of_range => "the series needs a number that's too large to represent"
    }
  }
}

// Returns the smoothest series whose values add up to each period's total.
pub fn spread(periods: [Period]) -> Series fails Refusal {
  claim if succeeds { result.values.size == steps_in(periods) }
  claim if succeeds { meets_totals(result.values, periods) }

  size = count_steps(periods)
  path = smoothing.even_path(spans(periods), size)
  Series { values: round_path(path, periods) }
}

fn count_steps(periods: [Period]) -> Size fails Refusal {
  claim if succeeds { none_empty(periods) and result == steps_in(periods) }

  var count: Size = 0
  for at, period in periods {
    invariant count == steps_in(periods[..at]) and none_empty(periods[..at])

    if period.length < 1 { fail :empty_period(at) }
    count = Size.of(i128(count) + period.length) else fail :too_many_steps
  }

  count
}

// Returns the sums that the path has to meet.
fn spans(periods: [Period]) -> List<Span> {
  var found = List<Span>(), start = 0
  for period in periods {
    end = start + period.length
    found.push(Span { start, end, total: F64(period.total) })
    start = end
  }

  found
}

fn round_path(path: [F64], periods: [Period]) -> List<Int> fails Refusal {
  proved require none_empty(periods) and path.size == steps_in(periods)
  claim if succeeds { result.size == path.size and meets_totals(result, periods) }

  var values = List<Int>()
  for at, period in periods {
    invariant values.size == steps_in(periods[..at]) and meets_totals(values, periods[..at])

    own_path = path[values.size..values.size + period.length]
    values.append(rounding.round_to_total(own_path, period.total) else fail :out_of_range)
  }

  values
}

// The claims above are written in terms of these definitions.

pub spec fn steps_in(periods: [Period]) -> Int { periods.sum(period => period.length) }

pub spec fn none_empty(periods: [Period]) -> Bool {
  every period in periods { period.length >= 1 }
}

// Whether `values` has every step of the period at `at`, and they add up to `sum`.
pub spec fn adds_up_to(values: [Int], periods: [Period], at: Int, sum: Int) -> Bool {
  require 0 <= at < periods.size

  start = steps_in(periods[..at])
  end = start + periods[at].length
  0 <= start <= end <= values.size and values[start..end].sum() == sum
}

pub spec fn meets_totals(values: [Int], periods: [Period]) -> Bool {
  every at, period in periods { adds_up_to(values, periods, at, period.total) }
}
