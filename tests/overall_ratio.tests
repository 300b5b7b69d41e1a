// After a last period that's partly frozen, provisional steps keep its overall ratio, difference or
// share.

import denton { Period }

test "only a partly frozen period that's the last gives provisional steps its even share" {
  periods = [Period { length: 4, total: 100 }, Period { length: 2, total: 60 }]
  expect denton.spread(periods[..1], frozen: [40], unfinished: 2).values == [40, 27, 19, 14, 25, 25]
  expect denton.spread(periods, frozen: [40], unfinished: 2).values
    == [40, 24, 18, 18, 28, 32, 32, 33]
}

test "an even share is rounded by its running sum, or cut to the floor" {
  periods = [Period { length: 4, total: 10 }]
  expect denton.spread(periods, frozen: [-20], unfinished: 4).values
    == [-20, -1, 12, 19, 2, 3, 2, 3]
  expect denton.spread(periods, frozen: [-20], unfinished: 4, floor: 5).values
    == [-20, 5, 11, 14, 5, 5, 5, 5]
}

test "one series can both start afresh and keep its overall ratio" {
  periods = [Period { length: 12, total: 420 }]
  readings = [1.0, 1.0, 20.0] + List.filled(9, 1.0) + [20.0, 1.0, 2.0]
  firm = [60, 70, 200] + List.filled(9, 10)
  expect denton.spread(periods, readings, frozen: [60, 70], unfinished: 3).values
    == firm + [271, 14, 27]
  round = denton.spread(periods, readings, frozen: [60, 70], unfinished: 3, ceiling: 265, grain: 10)
  expect round.values == firm + [260, 10, 30]
}
