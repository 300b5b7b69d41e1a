// A proportional series doesn't carry on from its frozen values where its readings come early.

import denton { Period }

const early_bills: List<Period> = [
  Period { length: 1, total: 50 },
  Period { length: 10, total: 290 },
]

// The last reading is that of one unfinished step.
fn early_readings(last: F64) -> List<F64> { [1.0, 20.0] + List.filled(9, 1.0) + [last] }

test "a ceiling shapes a series that starts afresh" {
  readings = early_readings(1.0)
  expect denton.spread(early_bills, readings, frozen: [50], unfinished: 1).values
    == [50, 200] + List.filled(10, 10)
  expect denton.spread(early_bills, readings, frozen: [50], unfinished: 1, ceiling: 150).values
    == [50, 150, 10, 12, 13, 15, 17, 17, 18, 19, 19, 19]
}

test "a fallback never starts afresh" {
  series = denton.spread(early_bills, early_readings(0.0), frozen: [50], unfinished: 1)
  expect series.method == :additive_fallback(11)
  expect series.values == [50, 63, 39, 34, 29, 27, 23, 21, 19, 18, 17, 16]
}
