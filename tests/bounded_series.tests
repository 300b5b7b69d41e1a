// Tries a floor and a ceiling on generated input, with all of the other features at once.

import denton { Adjustment, Period }
import random
import ./cases { Case, drawn_case }
import ./helpers { week, weeks_of_readings }
import ./reference

// Numbers this small give many ties, and many values that only just touch a bound.
test "small series are just what the exact model gives, ties and all" (seed: Int) {
  var rng = random.new(seed)
  drawn = drawn_case(edit rng, 5, each(1, 3, 12, 100))
  series = drawn.spread()
  expect series.values == drawn.exact_values()

  unbounded = Case { ..drawn, floor: none, ceiling: none }.spread()
  expect series.method == unbounded.method and series.statuses == unbounded.statuses
}

test "bounds that the benchmarked steps are inside change no firm value" (seed: Int) {
  var rng = random.new(seed)
  drawn = Case { ..drawn_case(edit rng, 31, each(3, 1000, 1 << 50)), floor: none, ceiling: none }
  firm = drawn.spread().firm_values()
  path = reference.exact_path(drawn.periods, drawn.readings, drawn.adjustment, drawn.frozen)

  // The tightest bounds around the exact path, and around the values, which floats can put beyond
  // it.
  var around = copy firm[drawn.frozen.size..]
  for numerator in path.numerators[drawn.frozen.size..firm.size] {
    division = numerator.div_rem_floor(path.denominator) else never
    below = division.quotient.to_int() else panic("too large")
    around.extend([below, below + division.remainder.sign()])
  }

  (floor, ceiling) = (around.min(), around.max())
  expect Case { ..drawn, floor, ceiling }.spread().firm_values() == firm
}

test "a path that's just on its bounds is the same before and after publishing" (level: i32) {
  readings = weeks_of_readings(4, 0.3, 0.1)
  periods = [Period { length: 7, total: 17 * Int(level) }; 3]
  expected = readings.map(reading => Int(level) * if reading == 0.3 { 3 } else { 1 })
  frozen = expected[..each(0, 7, 14, 21)]
  expect denton.spread(
    periods,
    readings,
    :proportional,
    frozen,
    7,
    expected.min(),
    expected.max(),
  ).values == expected
}

test "a refund is spread as the charge was, between the opposite bounds" (seed: Int) {
  var rng = random.new(seed)
  drawn = drawn_case(edit rng, 31, 100)
  charges = Case { ..drawn, readings: drawn.readings.map(_ => 0.0) }
  refunds = Case {
    ..charges,
    periods: charges.periods.map(period => Period { ..period, total: -period.total }),
    frozen: charges.frozen.map(value => -value),
    floor: charges.ceiling.map(bound => -bound),
    ceiling: charges.floor.map(bound => -bound),
  }

  expect refunds.spread().values == charges.spread().values.map(value => -value)
}

test "a total is refused for the bounds just when no whole numbers inside them add up to it" {
  (floor, ceiling) = each((-2, -1), (-1, 2), (1, 1))
  frozen: List<Int> = each([], [7], [-4, 0])
  var sums = Set.of([frozen.sum()])
  for _ in frozen.size..3 {
    sums = Set.of(
      sums.keys().flat_map(sum => List.filled_by(ceiling - floor + 1, at => sum + floor + at))
    )
  }

  least = i128(sums.keys().min() else never)
  most = i128(sums.keys().max() else never)
  for total in -12..=12 {
    drawn = Case {
      periods: [Period { length: 3, total }],
      readings: [0.0; 3],
      adjustment: :additive,
      frozen,
      floor,
      ceiling,
    }

    if sums.has(total) {
      expect drawn.spread() succeeds
    } else if total < least {
      expect drawn.spread() fails :below_floor(0, total, least)
    } else {
      expect drawn.spread() fails :above_ceiling(0, total, most)
    }
  }
}

data WildStep { value: Int, power: i8, closes: Bool }

// The totals come from the drawn values, so they're in reach.
test "between two bounds, numbers of any size are spread and not refused" (steps: List<WildStep>) {
  var periods = List<Period>(), start = 0
  values = steps.map(step => step.value)
  for at, step in steps {
    total = Int.of(values[start..at + 1].sum(value => i128(value))) else continue
    if not step.closes { continue }
    periods.push(Period { length: at + 1 - start, total })
    start = at + 1
  }

  if periods.is_empty() { return }
  frozen = copy values[..each(0, 1)]
  drawn = Case {
    periods,
    readings: steps.map(step => 1.5.ldexp(step.power)),
    adjustment: each(Adjustment.all),
    frozen,
    floor: values[frozen.size..].min(),
    ceiling: values[frozen.size..].max(),
  }

  found = drawn.spread().values
  expect found[..frozen.size] == frozen and found[frozen.size..].all(value => drawn.allows(value))
  for period in reference.totals_of(periods) {
    expect found[period.start..period.end].sum(value => i128(value)) == period.total
  }
}

test "a floor of zero takes weekend readings of any tininess" {
  weekend = each(1e-20, 2.3e-308, 5e-324)
  weekday = each(1.0, 1e308)
  readings = weeks_of_readings(4, weekday, weekend)
  periods = [500, 0, 500].map(total => Period { length: 7, total })
  usual = weeks_of_readings(4, 1.0, 2.0.powi(-30))
  expect denton.spread(periods, readings, unfinished: 7, floor: 0).values
    == denton.spread(periods, usual, unfinished: 7, floor: 0).values
}

test "a huge total doesn't blur a period that a shut one keeps it from" {
  later = [Period { length: 4, total: 0 }, Period { length: 4, total: 400 }]
  expect denton.spread([Period { length: 4, total: 1 << 62 }] + later, floor: 0).values[4..]
    == [0, 0, 0, 0, 53, 94, 120, 133]
}

// README.md gives this as a limit.
test "a floor above a tiny reading's natural value raises its ratio, which the path follows" {
  readings = weeks_of_readings(2)
  expect denton.spread([week], readings, unfinished: 7, floor: 0).values[..7]
    == [100, 100, 100, 100, 100, 0, 0]
  drawn = Case {
    periods: [week],
    readings,
    adjustment: :proportional,
    frozen: [],
    floor: 1,
    ceiling: none,
  }

  expect drawn.spread().values == [1, 1, 1, 81, 414, 1, 1, 1000, 1000, 1000, 1000, 1000, 1, 1]
}
