// Turns the unrounded path into the series' values.

part of denton

import ../multiples
import ../rounding

// Returns the frozen values, and then the rest of the path in whole numbers.
fn round_path(path: FloatPath, periods: [Period], frozen: [Int], bounds: Bounds) -> List<Int>
    fails Refusal {
  proved require none_empty(periods) and max(frozen.size, steps_in(periods)) <= path.values.size
  proved require none_contradicted(frozen, periods)
  proved require all_in_reach(frozen, periods, bounds.floor, bounds.ceiling)
  claim if succeeds {
    result.size == path.values.size and meets_totals(result, periods)
  }

  claim if succeeds {
    begins_with(result, frozen) and bounds.allow_all(result[frozen.size..])
  }

  claim if is_modest(path, periods, frozen) { succeeds }
  claim succeeds or fails :out_of_range

  var values = copy frozen
  values.reserve(path.values.size - frozen.size)
  for period in placed(periods) {
    invariant _rest.periods == periods and values.size == max(_rest.start, frozen.size)
    invariant begins_with(values, frozen) and meets_totals(values, periods[.._rest.index])
    invariant bounds.allow_all(values[frozen.size..])

    PlacedPeriod { start, end, total, .. } = period

    // This links the period's steps to `meets_totals`, which is otherwise slow to prove.
    prove start == steps_in(periods[..period.index])
      and end == start + periods[period.index].length
      and total == periods[period.index].total
    if end > values.size {
      rest = total - rounding.wide_sum(values[start..])
      first = values.size
      prove rounding.magnitude(values[start..].sum())
          <= frozen.sum(value => rounding.magnitude(value)) by {
        tail_within_gross(frozen, min(start, frozen.size))
        prove values[start..] == frozen[min(start, frozen.size)..]
      }

      rounded =
        rounding.round_to_total(path.values[first..end], path.errors[first..end], rest, bounds)
      values.append(rounded else fail :out_of_range)
    }

    // This period meets its total, and those before it still do.
    prove period_sum(values, periods, period.index) == some(total)
    prove meets_totals(values, periods[..period.index])
  }

  provisional = rounding.round(path.values[values.size..], path.errors[values.size..], bounds)
  values.append(provisional else fail :out_of_range)
  values
}

// Rounds each value from step `start` on, by itself.
fn round_to_grain(edit values: List<Int>, start: Size, grain: Int, bounds: Bounds) fails Refusal {
  proved require grain >= 1 and start <= values.size and bounds.allow_all(values[start..])
  claim if succeeds { is_rounded_from(values, old values, start, grain, bounds) }
  claim succeeds or (fails :out_of_range and grain > 1 and has_huge((old values)[start..]))

  if grain == 1 { return }
  for step in start..values.size {
    values[step] = multiples.nearest(values[step], grain, bounds) else fail :out_of_range
  }
}

proof fn tail_within_gross(values: [Int], start: Int) {
  require 0 <= start <= values.size
  claim rounding.magnitude(values[start..].sum()) <= values.sum(value => rounding.magnitude(value))

  if values.size > 0 { tail_within_gross(values[1..], max(start - 1, 0)) }
}
