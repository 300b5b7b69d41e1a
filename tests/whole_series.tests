// Tries `spread` on generated input, with all of its features at once.

import denton { Adjustment, Period }
import random
import ./reference

// A drawn step has an indicator reading, and a value that's used if it's frozen. It may also close
// a period, with that total. The steps after the last one that does are the unfinished period.
data Step { reading: Reading, published: i16, closes: i32? }
type Reading = Int where 1 <= it <= 1000

// The model's time grows quickly with the number of steps.
type Steps = List<Step> where it.size <= 12

type Indicator = absent | positive | with_negatives

// A period that's wholly frozen is given the total that its frozen values have.
fn periods_of(steps: [Step], frozen: [Int]) -> List<Period> {
  var periods = List<Period>(), start = 0
  for at, step in steps {
    drawn_total = step.closes else continue
    end = at + 1
    total = if end <= frozen.size { frozen[start..end].sum() } else { Int(drawn_total) }
    periods.push(Period { length: end - start, total })
    start = end
  }

  periods
}

test "the series is the model's path, rounded" (steps: Steps, frozen_steps: u8) {
  frozen = steps[..Int(frozen_steps) % (steps.size + 1)].map(step => Int(step.published))
  periods = periods_of(steps, frozen)
  if periods.is_empty() and frozen.is_empty() { return }
  unfinished = steps.size - periods.sum(period => period.length)
  kind = each(Indicator.all)
  adjustment = each(Adjustment.all)
  readings = steps.map(step => match kind {
    :absent => 0.0
    :positive => F64(step.reading)
    :with_negatives => F64(step.reading - 5)
  })

  indicator = if kind is :absent { none } else { some(readings[..]) }
  series = denton.spread(periods, indicator, adjustment, frozen, unfinished)
  expected = reference.best_path(periods, readings, adjustment, frozen)
  expect_rounded(series.values, expected)
}

// Each value, and each running sum, is as close as whole numbers allow.
fn expect_rounded(values: [Int], expected: [F64]) {
  float_error = 1e-9 + 1e-13 * expected.sum(value => value.abs())
  var drift = 0.0
  expect values.size == expected.size
  for at, value in values {
    drift += F64(value) - expected[at]
    expect F64(value).is_near(expected[at], 1.0 + float_error) and drift.abs() <= 0.5 + float_error
  }
}

test "uneven months and quarters of days give the model's path, rounded" (seed: Int) {
  var rng = random.new(seed)
  days = each(30, 91)
  periods = List.filled_by(rng.between(3, 8), _ => {
    Period { length: days + rng.between(-5, 5), total: rng.below(1_000_000_000) }
  })

  frozen = List.filled_by(rng.below(4), _ => rng.below(30_000_000))
  unfinished = rng.below(days)
  kind = each(Indicator.all)
  adjustment = rng.choice(Adjustment.all) else never
  readings = List.filled_by(periods.sum(period => period.length) + unfinished, _ => match kind {
    :absent => 0.0
    :positive => F64(rng.between(1, 300)) / 10.0
    :with_negatives => F64(rng.between(-100, 300)) / 10.0
  })

  indicator = if kind is :absent { none } else { some(readings[..]) }
  series = denton.spread(periods, indicator, adjustment, frozen, unfinished)
  expected = reference.exact_path(periods, readings, adjustment, frozen).floats()
  expect_rounded(series.values, expected)
}

type Length = Int where 1 <= it <= 40

data Bill { days: Length, total: i32 }

fn periods_from(bills: [Bill]) -> List<Period> {
  bills.map(bill => Period { length: bill.days, total: bill.total })
}

test "publishing after each bill keeps all that was published before" (bills: List<Bill>) {
  var published = List<Int>()
  for at, bill in bills {
    series = denton.spread(periods_from(bills[..at + 1]), frozen: published, unfinished: 3)
    firm = series.firm_values()
    expect firm.size == published.size + bill.days and firm[..published.size] == published
    expect firm[published.size..].sum() == bill.total
    published = firm
  }
}

test "a refund is spread as the charge was" (bills: List<Bill>) {
  charges = periods_from(bills)
  refunds = charges.map(period => Period { ..period, total: -period.total })
  unfinished = if bills.is_empty() { 0 } else { each(0, 40) }
  expect denton.spread(refunds, unfinished: unfinished).values
    == denton.spread(charges, unfinished: unfinished).values.map(value => -value)
}

test "the values before the guide period shape nothing that follows" (
  earlier: List<i32>,
  last: i16,
  bills: List<Bill>,
) {
  later = periods_from(bills)
  steps = earlier.size + 1 + later.sum(period => period.length) + 3
  readings = List.filled_by(steps, step => F64(1 + step % 7))
  adjustment = each(Adjustment.all)
  frozen = earlier.map(value => Int(value) << 20) + [Int(last)]
  without = [Period { length: 1, total: last }] + later
  with_history = if earlier.is_empty() {
    without
  } else {
    [Period { length: earlier.size, total: frozen.sum() - last }] + without
  }

  expect denton.spread(with_history, readings, adjustment, frozen, 3).values[earlier.size..]
    == denton.spread(without, readings[earlier.size..], adjustment, [Int(last)], 3).values
}

test "the guide period's earlier values count only toward its total" (
  earlier: List<i8>,
  last: i8,
  bills: List<Bill>,
) {
  frozen = earlier.map(value => Int(value)) + [Int(last)]
  bunched =
    List.filled_by(earlier.size, at => if at == 0 { frozen.sum() - last } else { 0 }) + [Int(last)]
  periods = [Period { length: frozen.size, total: frozen.sum() }] + periods_from(bills)
  readings = List.filled_by(periods.sum(period => period.length) + 3, step => F64(1 + step % 7))
  adjustment = each(Adjustment.all)
  expect denton.spread(periods, readings, adjustment, frozen, 3).values[frozen.size..]
    == denton.spread(periods, readings, adjustment, bunched, 3).values[frozen.size..]
}

test "a constant indicator gives the series that none does, over very long periods" {
  periods = [1, 0, 1].map(share => Period { length: 100_000, total: share * 100_000_000_000_000 })
  level = denton.spread(periods).values
  var ahead = 0
  for at, value in denton.spread(periods, List.filled(level.size, 0.1)).values {
    ahead += value - level[at]
    expect ahead.abs() <= 1
  }
}
