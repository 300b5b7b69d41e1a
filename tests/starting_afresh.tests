// A proportional series doesn't carry on from its frozen values where its readings come early.

import denton { Adjustment, Period }
import random
import ./cases { Case }

fn after_110(first_reading: F64, total: Int) -> List<Int> {
  periods = [Period { length: 1, total: 110 }, Period { length: 30, total }]
  denton.spread(periods, [1.0, first_reading] + List.filled(29, 1.0), frozen: [110]).values
}

test "a series starts afresh just above 1.75, and carries on just below it" {
  expect after_110(8.0, 3700) == [110, 800] + List.filled(29, 100)
  carried_on = after_110(7.0, 3600)
  expect carried_on[..4] == [110, 761, 107, 107] and carried_on[30] == 93
}

const early_bills: List<Period> = [
  Period { length: 1, total: 50 },
  Period { length: 10, total: 290 },
]

// The last reading is that of one unfinished step.
fn early_readings(last: F64) -> List<F64> { [1.0, 20.0] + List.filled(9, 1.0) + [last] }

test "a ceiling shapes a series that starts afresh" {
  readings = early_readings(1.0)
  expect denton.spread(early_bills, readings, frozen: [50], unfinished: 1).values
    == [50, 200] + List.filled(10, 10)
  expect denton.spread(early_bills, readings, frozen: [50], unfinished: 1, ceiling: 150).values
    == [50, 150, 10, 12, 13, 15, 17, 17, 18, 19, 19, 19]
}

test "a fallback never starts afresh" {
  series = denton.spread(early_bills, early_readings(0.0), frozen: [50], unfinished: 1)
  expect series.method == :additive_fallback(11)
  expect series.values == [50, 63, 39, 34, 29, 27, 23, 21, 19, 18, 17, 16]
}

// It takes at least 7 open steps. These are on both sides of the rule, and often near it.
test "a series starts afresh just when the exact model does, with or without bounds" (seed: Int) {
  var rng = random.new(seed)
  frozen = List.filled_by(rng.between(1, 3), _ => rng.below(30))
  open = rng.between(6, 10)
  later = rng.between(1, 3)
  size = frozen.size + open + later + rng.below(3)
  var readings = List.filled_by(size, _ => F64(rng.between(1, 2)))
  readings[frozen.size] = F64(rng.between(5, 40))
  drawn = Case {
    periods: [
      Period { length: 1, total: frozen[0] },
      Period { length: frozen.size - 1 + open, total: frozen[1..].sum() + rng.below(600) },
      Period { length: later, total: rng.below(100) },
    ],
    readings,
    adjustment: each(Adjustment.all),
    frozen,
    floor: none,
    ceiling: each(none, some(200)),
  }

  expect drawn.spread().values == drawn.exact_values()
}
