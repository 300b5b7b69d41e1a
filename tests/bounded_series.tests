// Tries a floor and a ceiling on generated input, with all of the other features at once.

import denton { Adjustment, Period, Series }
import random
import ./helpers { week, weeks_of_readings }
import ./reference

data Case {
  periods: List<Period>,
  readings: List<F64>,
  adjustment: Adjustment,
  frozen: List<Int>,
  floor: Int?,
  ceiling: Int?,
}

fn Case.unfinished(self) -> Int { @readings.size - @periods.sum(period => period.length) }

// Readings that are all zero stand for no indicator.
fn Case.spread(self, grain: Int = 1) -> Series {
  indicator = if @readings.all(reading => reading == 0.0) { none } else { some(@readings[..]) }
  denton.spread(@periods, indicator, @adjustment, @frozen, @unfinished(), @floor, @ceiling, grain)
}

fn Case.allows(self, value: Int) -> Bool { (@floor else value) <= value <= (@ceiling else value) }

// The totals come from values that are inside the bounds, often just so, apart from the frozen
// ones.
fn drawn_case(edit rng: random.Rng, longest: Int, width: Int) -> Case {
  floor = rng.choice([0, 0, 2, -5]) else never
  lengths = List.filled_by(rng.between(1, 3), _ => rng.between(1, longest))
  size = lengths.sum() + rng.below(4)
  published = if rng.chance(0.5) { 0 } else { rng.below(size) }
  var values = List.filled_by(published, _ => floor + rng.between(-width, 2 * width))
  var periods = List<Period>(), start = 0
  for length in lengths {
    (least, most) = rng.choice([(0, 0), (0, 1), (0, width), (width - 1, width)]) else never
    while values.size < start + length { values.push(floor + rng.between(least, most)) }
    periods.push(Period { length, total: values[start..start + length].sum() })
    start += length
  }

  (lowest, highest) = rng.choice([(0, 0), (0, 6), (1, 3), (1, 30)]) else never
  sides = rng.below(3)
  Case {
    periods,
    readings: List.filled_by(size, _ => F64(rng.between(lowest, highest))),
    adjustment: rng.choice(Adjustment.all) else never,
    frozen: copy values[..published],
    floor: if sides == 1 { none } else { floor },
    ceiling: if sides == 2 { none } else { floor + width },
  }
}

// `parts` is how many of this case's units make one of the answer's.
fn Case.exact_values(self, parts: Int = 1) -> List<Int> {
  Case { periods, readings, adjustment, frozen, floor, ceiling } = self
  var path = reference.exact_path_within(periods, readings, adjustment, frozen, floor, ceiling)
  path.denominator = path.denominator.mul_int(parts)
  reference.rounded(path, periods)
}

// Numbers this small give many ties, and many values that only just touch a bound.
test "small series are just what the exact model gives, ties and all" (seed: Int) {
  var rng = random.new(seed)
  drawn = drawn_case(edit rng, 5, each(1, 3, 12, 100))
  series = drawn.spread()
  expect series.values == drawn.exact_values()

  unbounded = Case { ..drawn, floor: none, ceiling: none }.spread()
  expect series.method == unbounded.method and series.statuses == unbounded.statuses
}

// The model is given the same problem in tenths, so that it has the decimals and not their floats.
test "additive series are what exact decimals give, whether they're typed in or worked out" (
  seed: Int,
) {
  var rng = random.new(seed)
  drawn = Case { ..drawn_case(edit rng, 4, each(3, 12, 100)), adjustment: :additive }
  if not drawn.frozen.is_empty() { return }
  tenths = drawn.readings.map(_ => 1 + 5 * rng.between(-4, 4) + 2 * rng.below(2))
  expected = Case {
    ..drawn,
    periods: drawn.periods.map(period => Period { ..period, total: 10 * period.total }),
    readings: tenths.map(count => F64(count)),
    floor: drawn.floor.map(bound => 10 * bound),
    ceiling: drawn.ceiling.map(bound => 10 * bound),
  }.exact_values(10)

  for level in [0, 64, -273, 1024, 1 << 24] {
    typed = tenths.map(count => F64(10 * level + count) / 10.0)
    worked_out = tenths.map(count => F64(10 * level + count) * 0.1)
    for readings in [typed, worked_out] {
      expect Case { ..drawn, readings }.spread().values == expected
    }
  }
}

test "adding a whole number to additive readings of up to 15 digits changes no value" (seed: Int) {
  var rng = random.new(seed)
  drawn = Case { ..drawn_case(edit rng, each(3, 31), each(3, 100)), adjustment: :additive }
  places = rng.between(1, 3)
  unit = Int(10).pow(places)
  counts = drawn.readings.map(_ => rng.between(-3 * unit, 3 * unit))
  expected = Case { ..drawn, readings: counts.map(count => F64(count) / F64(unit)) }.spread()
  for digits in 1..=15 - places {
    most = Int(10).pow(digits) - 4
    added = rng.between(-most, most)
    readings = counts.map(count => F64(count + added * unit) / F64(unit))
    expect Case { ..drawn, readings }.spread() == expected
  }
}

// It takes at least 7 open steps. These are on both sides of the rule, and often near it.
test "a series starts afresh just when the exact model does, with or without bounds" (seed: Int) {
  var rng = random.new(seed)
  frozen = List.filled_by(rng.between(1, 3), _ => rng.below(30))
  open = rng.between(6, 10)
  later = rng.between(1, 3)
  size = frozen.size + open + later + rng.below(3)
  var readings = List.filled_by(size, _ => F64(rng.between(1, 2)))
  readings[frozen.size] = F64(rng.between(5, 40))
  drawn = Case {
    periods: [
      Period { length: 1, total: frozen[0] },
      Period { length: frozen.size - 1 + open, total: frozen[1..].sum() + rng.below(600) },
      Period { length: later, total: rng.below(100) },
    ],
    readings,
    adjustment: each(Adjustment.all),
    frozen,
    floor: none,
    ceiling: each(none, some(200)),
  }

  expect drawn.spread().values == drawn.exact_values()
}

test "bounds that the benchmarked steps are inside change no firm value" (seed: Int) {
  var rng = random.new(seed)
  drawn = Case { ..drawn_case(edit rng, 31, each(3, 1000, 1 << 50)), floor: none, ceiling: none }
  firm = drawn.spread().firm_values()
  path = reference.exact_path(drawn.periods, drawn.readings, drawn.adjustment, drawn.frozen)

  // The tightest bounds around the exact path, and around the values, which floats can put beyond
  // it.
  var around = copy firm[drawn.frozen.size..]
  for numerator in path.numerators[drawn.frozen.size..firm.size] {
    division = numerator.div_rem_floor(path.denominator) else never
    below = division.quotient.to_int() else panic("too large")
    around.extend([below, below + division.remainder.sign()])
  }

  (floor, ceiling) = (around.min(), around.max())
  expect Case { ..drawn, floor, ceiling }.spread().firm_values() == firm
}

test "a path that's just on its bounds is the same before and after publishing" (level: i32) {
  readings = weeks_of_readings(4, 0.3, 0.1)
  periods = [Period { length: 7, total: 17 * Int(level) }; 3]
  expected = readings.map(reading => Int(level) * if reading == 0.3 { 3 } else { 1 })
  frozen = expected[..each(0, 7, 14, 21)]
  expect denton.spread(
    periods,
    readings,
    :proportional,
    frozen,
    7,
    expected.min(),
    expected.max(),
  ).values == expected
}

test "a refund is spread as the charge was, between the opposite bounds" (seed: Int) {
  var rng = random.new(seed)
  drawn = drawn_case(edit rng, 31, 100)
  charges = Case { ..drawn, readings: drawn.readings.map(_ => 0.0) }
  refunds = Case {
    ..charges,
    periods: charges.periods.map(period => Period { ..period, total: -period.total }),
    frozen: charges.frozen.map(value => -value),
    floor: charges.ceiling.map(bound => -bound),
    ceiling: charges.floor.map(bound => -bound),
  }

  expect refunds.spread().values == charges.spread().values.map(value => -value)
}

test "the readings in the unfinished period change no firm value" (seed: Int) {
  var rng = random.new(seed)
  drawn = drawn_case(edit rng, 31, 100)
  if drawn.frozen.size > drawn.readings.size - drawn.unfinished() { return }
  readings =
    drawn.readings[..drawn.readings.size - drawn.unfinished()].map(reading => reading + 1.0)
  short = Case {
    ..drawn,
    readings,
    floor: drawn.floor else -1000,
    ceiling: drawn.ceiling else 1000,
  }

  later = [each(5e-324, 0.5, 1e17, 1e300)]
  expect Case { ..short, readings: readings + later }.spread().firm_values()
    == short.spread().values
}

// The huge step gets a whole number, which is a bound or 0, so it doesn't affect rounding either.
test "between two bounds, the other steps are as they'd be without a huge provisional one" (
  seed: Int,
) {
  var rng = random.new(seed)
  drawn = drawn_case(edit rng, 5, each(100, 1_000_000))
  scale = rng.choice([1.0, 0.001, 1e-300]) else never
  usual = Case {
    ..drawn,
    readings: (drawn.readings + [2.0, 5.0]).map(reading => (reading + 1.0) * scale),
    floor: drawn.floor else -10_000_000,
    ceiling: drawn.ceiling else 10_000_000,
  }

  expected = usual.spread()
  step = rng.between(expected.firm_values().size, usual.readings.size)
  for huge in [1e20, 1e150, 1e300, F64.max_value()] {
    readings = List.filled_by(usual.readings.size + 1, at => {
      if at == step {
        huge
      } else {
        usual.readings[if at < step { at } else { at - 1 }]
      }
    })

    var values = Case { ..usual, readings }.spread().values
    expect usual.allows(values.remove(step))
    expect values == expected.values
  }
}

test "a grain moves just the provisional values, to the nearest multiples inside the bounds" (
  seed: Int,
) {
  var rng = random.new(seed)
  bounded = drawn_case(edit rng, 5, each(3, 12, 100))
  drawn = each(bounded, Case { ..bounded, floor: none, ceiling: none })
  grain = rng.between(1, 20)
  var expected = drawn.spread()
  for step, edit value in expected.values {
    if expected.statuses[step] is not :provisional { continue }
    around = List.filled_by(4 * grain, at => value - 2 * grain + at)
    inside = around.filter(number => number % grain == 0 and drawn.allows(number))
    value = inside.min_by(number => ((number - value).abs(), -number.abs())) else value
  }

  expect drawn.spread(grain) == expected
}

test "a total is refused for the bounds just when no whole numbers inside them add up to it" {
  (floor, ceiling) = each((-2, -1), (-1, 2), (1, 1))
  frozen: List<Int> = each([], [7], [-4, 0])
  var sums = Set.of([frozen.sum()])
  for _ in frozen.size..3 {
    sums = Set.of(
      sums.keys().flat_map(sum => List.filled_by(ceiling - floor + 1, at => sum + floor + at))
    )
  }

  least = i128(sums.keys().min() else never)
  most = i128(sums.keys().max() else never)
  for total in -12..=12 {
    drawn = Case {
      periods: [Period { length: 3, total }],
      readings: [0.0; 3],
      adjustment: :additive,
      frozen,
      floor,
      ceiling,
    }

    if sums.has(total) {
      expect drawn.spread() succeeds
    } else if total < least {
      expect drawn.spread() fails :below_floor(0, total, least)
    } else {
      expect drawn.spread() fails :above_ceiling(0, total, most)
    }
  }
}

data WildStep { value: Int, power: i8, closes: Bool }

// The totals come from the drawn values, so they're in reach.
test "between two bounds, numbers of any size are spread and not refused" (steps: List<WildStep>) {
  var periods = List<Period>(), start = 0
  values = steps.map(step => step.value)
  for at, step in steps {
    total = Int.of(values[start..at + 1].sum(value => i128(value))) else continue
    if not step.closes { continue }
    periods.push(Period { length: at + 1 - start, total })
    start = at + 1
  }

  if periods.is_empty() { return }
  frozen = copy values[..each(0, 1)]
  drawn = Case {
    periods,
    readings: steps.map(step => 1.5.ldexp(step.power)),
    adjustment: each(Adjustment.all),
    frozen,
    floor: values[frozen.size..].min(),
    ceiling: values[frozen.size..].max(),
  }

  found = drawn.spread().values
  expect found[..frozen.size] == frozen and found[frozen.size..].all(value => drawn.allows(value))
  for period in reference.totals_of(periods) {
    expect found[period.start..period.end].sum(value => i128(value)) == period.total
  }
}

test "a floor of zero takes weekend readings of any tininess" {
  weekend = each(1e-20, 2.3e-308, 5e-324)
  weekday = each(1.0, 1e308)
  readings = weeks_of_readings(4, weekday, weekend)
  periods = [500, 0, 500].map(total => Period { length: 7, total })
  usual = weeks_of_readings(4, 1.0, 2.0.powi(-30))
  expect denton.spread(periods, readings, unfinished: 7, floor: 0).values
    == denton.spread(periods, usual, unfinished: 7, floor: 0).values
}

test "a huge total doesn't blur a period that a shut one keeps it from" {
  later = [Period { length: 4, total: 0 }, Period { length: 4, total: 400 }]
  expect denton.spread([Period { length: 4, total: 1 << 62 }] + later, floor: 0).values[4..]
    == [0, 0, 0, 0, 53, 94, 120, 133]
}

// README.md gives this as a limit.
test "a floor above a tiny reading's natural value raises its ratio, which the path follows" {
  readings = weeks_of_readings(2)
  expect denton.spread([week], readings, unfinished: 7, floor: 0).values[..7]
    == [100, 100, 100, 100, 100, 0, 0]
  drawn = Case {
    periods: [week],
    readings,
    adjustment: :proportional,
    frozen: [],
    floor: 1,
    ceiling: none,
  }

  expect drawn.spread().values == [1, 1, 1, 81, 414, 1, 1, 1000, 1000, 1000, 1000, 1000, 1, 1]
}
