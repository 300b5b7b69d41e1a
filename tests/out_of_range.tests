// `:out_of_range` is only for a series that has a value too large for an Int.

import denton { Adjustment, Period }
import random
import ./reference

const int_limit = F64(Int.max_value())

fn is_refused(periods: [Period], readings: [F64], adjustment: Adjustment, frozen: [Int]) -> Bool {
  unfinished = readings.size - periods.sum(period => period.length)
  _ = denton.spread(periods, readings, adjustment, frozen, unfinished) catch :out_of_range {
    return true
  }

  false
}

fn largest_of(values: [F64]) -> F64 { values.map(value => value.abs()).max() else 0.0 }

// The allowance for floats is a small part of how far the indicator can move a value.
fn float_error(periods: [Period], readings: [F64], adjustment: Adjustment, frozen: [Int]) -> F64 {
  highest = readings.max() else never
  lowest = readings.min() else never
  if adjustment is :additive or lowest <= 0.0 { return 1e-13 * (int_limit + (highest - lowest)) }

  amount = largest_of(periods.map(period => F64(period.total)) + frozen.map(value => F64(value)))
  1e-13 * (int_limit + max(amount, 1.0) * (highest / lowest))
}

// Whether the exact path has a value that's too large, or within the allowance of that.
fn may_not_fit(periods: [Period], readings: [F64], adjustment: Adjustment, frozen: [Int]) -> Bool {
  room = int_limit - float_error(periods, readings, adjustment, frozen)
  room <= 0.0
    or largest_of(reference.exact_path(periods, readings, adjustment, frozen).floats()) >= room
}

data WildStep { reading: F64, published: Int, closes: Int? }

test "extreme numbers are either spread exactly or refused as too large" (steps: List<WildStep>) {
  var periods = List<Period>(), start = 0
  for at, step in steps {
    total = step.closes else continue
    periods.push(Period { length: at + 1 - start, total })
    start = at + 1
  }

  if periods.is_empty() { return }
  frozen = steps[..periods[0].length - 1].map(step => step.published)
  readings = steps.map(step => if step.reading.is_finite() { step.reading } else { 1.0 })
  indicator = if each(false, true) { readings.map(reading => reading.abs()) } else { readings }
  series = denton.spread(
    periods,
    indicator,
    frozen: frozen,
    unfinished: steps.size - start,
  ) catch :out_of_range {
    expect may_not_fit(periods, indicator, :proportional, frozen)
    return
  }

  expect series.values[..frozen.size] == frozen
  var end = 0
  for period in periods {
    end += period.length
    expect series.values[end - period.length..end].sum(value => i128(value)) == period.total
  }
}

test "near an Int's limit, a series is refused just when its exact values don't fit" {
  adjustment = each(Adjustment.all)
  var rng = random.new(1), refusals = 0
  for _ in 0..400 {
    periods = List.filled_by(rng.between(1, 4), _ => {
      Period { length: rng.between(1, 4), total: Int.wrap(rng.next()) }
    })

    frozen = List.filled_by(rng.below(periods[0].length), _ => Int.wrap(rng.next()))
    size = periods.sum(period => period.length) + rng.below(3)
    readings = List.filled_by(size, _ => 1e18 * F64(rng.between(1, 9)))
    largest = largest_of(reference.exact_path(periods, readings, adjustment, frozen).floats())
    expect is_refused(periods, readings, adjustment, frozen) == (largest > int_limit)
    if largest > int_limit { refusals += 1 }
  }

  expect 50 < refusals < 250
}

// The allowance for floats would excuse most of these, so they're judged without it. They're fixed,
// since two huge pulls that cancel exactly can leave an error that doesn't fit (see README.md).
test "a series that fits is accepted, with an indicator that spans up to 270 orders of magnitude" {
  powers = each(60, 120, 400, 900)
  var rng = random.new(powers), refusals = 0
  for _ in 0..100 {
    periods = List.filled_by(rng.between(1, 4), _ => {
      Period { length: rng.between(1, 3), total: rng.between(-7, 7) << rng.below(60) }
    })

    size = periods.sum(period => period.length) + rng.below(2)
    readings = List.filled_by(size, _ => F64(rng.between(1, 9)).ldexp(rng.below(powers) - 500))
    largest = largest_of(reference.exact_path(periods, readings, :proportional, []).floats())
    expect is_refused(periods, readings, :proportional, []) == (largest > int_limit)
    if largest > int_limit { refusals += 1 }
  }

  expect 5 < refusals < 75
}

test "no totals are too large for months of days, with no indicator or a mild one" (
  totals: List<Int>,
) {
  if totals.is_empty() { return }
  periods = List.filled_by(totals.size, at => Period { length: 28 + at % 4, total: totals[at] })
  readings = List.filled_by(periods.sum(period => period.length) + 30, day => F64(10 + day % 7))
  expect denton.spread(periods, unfinished: 30) succeeds
  expect not is_refused(periods, readings, each(Adjustment.all), [])
}

test "a provisional value may be the largest float that fits in an Int" {
  total = each(Int.max_value() - 1023, Int.min_value())
  expect denton.spread([Period { length: 1, total }], unfinished: 1).values == [total, total]
}
