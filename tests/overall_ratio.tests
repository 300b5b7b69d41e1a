// After a last period that's partly frozen, provisional steps keep its overall ratio, difference or
// share.

import denton { Adjustment, Period }
import random
import ./helpers { after, usual_week, week, weeks_of_readings }
import ./reference

test "provisional steps keep the overall ratio of a last period that's partly frozen" {
  expect after(usual_week[..5], [week], 7, weeks_of_readings(2)) == [0, 0] + usual_week
}

test "provisional steps keep the last period's overall difference, unless it's frozen whole" {
  periods = [Period { length: 4, total: 102 }]
  readings = [1.0, 2.0, 3.0, 4.0, 5.0, 20.0]
  expect denton.spread(periods, readings, :additive, [30, 31], 2, ceiling: 40).values
    == [30, 31, 22, 19, 28, 40]
  expect denton.spread(periods, readings, :additive, [30, 31, 22, 19], 2, ceiling: 40).values
    == [30, 31, 22, 19, 20, 35]
}

test "only a partly frozen period that's the last gives provisional steps its even share" {
  periods = [Period { length: 4, total: 100 }, Period { length: 2, total: 60 }]
  expect denton.spread(periods[..1], frozen: [40], unfinished: 2).values == [40, 27, 19, 14, 25, 25]
  expect denton.spread(periods, frozen: [40], unfinished: 2).values
    == [40, 24, 18, 18, 28, 32, 32, 33]
}

test "an even share is rounded by its running sum, or cut to the floor" {
  periods = [Period { length: 4, total: 10 }]
  expect denton.spread(periods, frozen: [-20], unfinished: 4).values
    == [-20, -1, 12, 19, 2, 3, 2, 3]
  expect denton.spread(periods, frozen: [-20], unfinished: 4, floor: 5).values
    == [-20, 5, 11, 14, 5, 5, 5, 5]
}

test "one series can both start afresh and keep its overall ratio" {
  periods = [Period { length: 12, total: 420 }]
  readings = [1.0, 1.0, 20.0] + List.filled(9, 1.0) + [20.0, 1.0, 2.0]
  firm = [60, 70, 200] + List.filled(9, 10)
  expect denton.spread(periods, readings, frozen: [60, 70], unfinished: 3).values
    == firm + [271, 14, 27]
  round = denton.spread(periods, readings, frozen: [60, 70], unfinished: 3, ceiling: 265, grain: 10)
  expect round.values == firm + [260, 10, 30]
}

test "provisional steps keep a partly frozen period's overall ratio or difference, however extreme" (
  seed: Int,
) {
  var rng = random.new(seed)
  positive = [5e-324, 1e-300, 1.0, 3.0, 1e17, 2e17, F64.max_value() / 2.0, F64.max_value()]
  choices = each(
    copy positive[..],
    positive.flat_map(reading => List.filled_by(2, at => reading * F64(1 - 2 * at))),
  )
  adjustment = each(Adjustment.all)

  // Only the last frozen reading and the open one shape the firm values, and those are ordinary.
  frozen = List.filled(rng.between(1, 4), 0)
  periods = [Period { length: frozen.size + 1, total: rng.between(-1000, 1000) }]
  readings = frozen[1..].map(_ => rng.choice(choices) else never)
    + [1.0, 2.0]
    + List.filled_by(6, _ => rng.choice(choices) else never)
  limit = 1_000_000_000
  values = denton.spread(periods, readings, adjustment, frozen, 6, -limit, limit).values
  expected = reference.exact_path_within(periods, readings, adjustment, frozen, -limit, limit)
  for step, value in expected.floats() { expect (F64(values[step]) - value).abs() < 1.0 }
}
