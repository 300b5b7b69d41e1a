// Additive adjustment goes by the readings' decimals, and not by the floats that they became.

import denton { Period }
import random
import ./cases { Case, drawn_case }

test "a tie in decimal readings is a tie" {
  readings = each([62.1, 63.1], [63.1, 64.1])
  expect denton.spread([Period { length: 2, total: 4 }], readings, :additive).values == [1, 3]
}

test "a tie in decimal readings goes the same way before and after publishing" {
  periods = [Period { length: 2, total: 4 }, Period { length: 5, total: 11 }]
  readings = [273.7, 276.3, 275.1, 273.8, 275.6, 275.5, 276.0]
  frozen: List<Int> = each([], [1, 3])
  expect denton.spread(periods, readings, :additive, frozen).values == [1, 3, 2, 1, 2, 3, 3]
}

// Floats are twice as far apart above a power of 2, so the two readings are rounded differently.
test "a tie in decimals is seen at any level where floats keep it within 1/16" {
  for power in 0..=49 {
    for hundredths in 1..100 {
      fraction = F64(hundredths) / 100.0
      readings = [F64((1 << power) - 1) + fraction, F64(1 << power) + fraction]
      expect denton.spread([Period { length: 2, total: 4 }], readings, :additive).values == [1, 3]
    }
  }
}

test "huge readings of both signs leave a decimal tie alone" {
  periods = [Period { length: 2, total: 4 }]
  readings = [63.1, 64.1, F64.max_value(), -F64.max_value(), 64.1, 64.1]
  additive = denton.spread(periods, readings, :additive, [1], 4, floor: -9, ceiling: 9)
  expect additive.values == [1, 3, 9, -9, 2, 3] and additive.method == :additive
  fallback = denton.spread(periods, readings, :proportional, [1], 4, floor: -9, ceiling: 9)
  expect fallback.values == additive.values and fallback.method == :additive_fallback(3)
}

// The model is given the same problem in tenths, so that it has the decimals and not their floats.
test "additive series are what exact decimals give, whether they're typed in or worked out" (
  seed: Int,
) {
  var rng = random.new(seed)
  drawn = Case { ..drawn_case(edit rng, 4, each(3, 12, 100)), adjustment: :additive }
  if not drawn.frozen.is_empty() { return }
  tenths = drawn.readings.map(_ => 1 + 5 * rng.between(-4, 4) + 2 * rng.below(2))
  expected = Case {
    ..drawn,
    periods: drawn.periods.map(period => Period { ..period, total: 10 * period.total }),
    readings: tenths.map(count => F64(count)),
    floor: drawn.floor.map(bound => 10 * bound),
    ceiling: drawn.ceiling.map(bound => 10 * bound),
  }.exact_values(10)

  for level in [0, 64, -273, 1024, 1 << 24] {
    typed = tenths.map(count => F64(10 * level + count) / 10.0)
    worked_out = tenths.map(count => F64(10 * level + count) * 0.1)
    for readings in [typed, worked_out] {
      expect Case { ..drawn, readings }.spread().values == expected
    }
  }
}

test "adding a whole number to additive readings of up to 15 digits changes no value" (seed: Int) {
  var rng = random.new(seed)
  drawn = Case { ..drawn_case(edit rng, each(3, 31), each(3, 100)), adjustment: :additive }
  places = rng.between(1, 3)
  unit = Int(10).pow(places)
  counts = drawn.readings.map(_ => rng.between(-3 * unit, 3 * unit))
  expected = Case { ..drawn, readings: counts.map(count => F64(count) / F64(unit)) }.spread()
  for digits in 1..=15 - places {
    most = Int(10).pow(digits) - 4
    added = rng.between(-most, most)
    readings = counts.map(count => F64(count + added * unit) / F64(unit))
    expect Case { ..drawn, readings }.spread() == expected
  }
}
