// A floor and a ceiling, in cases whose answers are known.

import denton { Adjustment }
import ./helpers { periods_of }

test "a period that's shut stays at the floor, and reshapes its neighbors" {
  periods = periods_of([(4, 400), (4, 0), (4, 400)])
  expect denton.spread(periods, floor: 0).values == [133, 120, 94, 53, 0, 0, 0, 0, 53, 94, 120, 133]
  expect denton.spread(periods, floor: each(none, some(-13))).values
    == [129, 118, 94, 59, 12, -12, -12, 12, 59, 94, 118, 129]
}

test "a step that was below the floor needn't end up on it" {
  expect denton.spread(periods_of([(4, 400), (6, 30), (4, 200)]), floor: 0).values
    == [126, 115, 95, 64, 23, 2, 0, 0, 0, 5, 29, 47, 59, 65]
}

test "a floor works with proportional adjustment" {
  series =
    denton.spread(periods_of([(3, 300), (3, 30)]), [10.0, 10.0, 10.0, 0.1, 0.1, 0.1], floor: 0)
  expect series.values == [0, 27, 273, 7, 11, 12] and series.method == :proportional
}

test "a floor and a ceiling both shape the path" {
  periods = periods_of([(4, 20), (4, 380)])
  expect denton.spread(periods, floor: 0, ceiling: 100).values == [0, 0, 0, 20, 80, 100, 100, 100]
  expect denton.spread(periods, floor: 0).values == [0, 0, 0, 20, 60, 90, 110, 120]
}

test "provisional steps keep the difference that the floor left, after a fallback" {
  readings = [20.0, 10.0, 0.0, 0.0, 0.0, 0.0, 6.0, 12.0, 0.0, 20.0, 2.0]
  series = denton.spread(periods_of([(4, 40), (4, 8)]), readings, unfinished: 3, floor: 0)
  expect series.values == [23, 13, 3, 1, 0, 0, 2, 6, 0, 14, 0]
  expect series.method == :additive_fallback(2)
  expect series.firm_values() == series.values[..8]
}

test "a provisional step is cut to the bound that it would pass, and no other step changes" {
  readings = [1.0, 1.0, 3.0, 1.0, 0.2]
  expect denton.spread(periods_of([(2, 20)]), readings, unfinished: 3, floor: 5, ceiling: 25).values
    == [10, 10, 25, 10, 5]
}

test "frozen values may be outside the bounds" {
  expect denton.spread(periods_of([(3, 30), (4, 8)]), frozen: [25, 25, -20], floor: 0).values
    == [25, 25, -20, 0, 2, 3, 3]
}

test "a total that's just at the limit is met" {
  expect denton.spread(periods_of([(4, 120)]), frozen: [60, 60], floor: 0).values == [60, 60, 0, 0]
}

test "the first total that's out of reach is refused, with the bound and the limit" {
  expect denton.spread(periods_of([(4, 100)]), frozen: [60, 60], floor: 0) fails :below_floor(
    0,
    100,
    120,
  )
  periods = periods_of([(2, 20), (3, 31), (2, 50)])
  expect denton.spread(periods, ceiling: 10) fails :above_ceiling(1, 31, 30)
  expect denton.spread(periods_of([(3, 31), (2, -1)]), floor: 0, ceiling: 10) fails :above_ceiling(
    0,
    31,
    30,
  )
}

test "malformed bounds are reported first, then a contradiction, and then a total out of reach" {
  periods = periods_of([(2, 20), (3, 31), (2, 50)])
  expect denton.spread(periods, frozen: [10, 11], ceiling: 10) fails :contradicted(0, 20, 21)
  expect denton.spread(
    periods,
    frozen: [10, 11],
    floor: 11,
    ceiling: 10,
  ) fails :floor_above_ceiling(11, 10)
  expect denton.spread([], floor: 11, ceiling: 10) fails :floor_above_ceiling(11, 10)
  expect denton.spread(periods, unfinished: -1, floor: 11, ceiling: 10) fails :negative_unfinished
}

test "the floor may equal the ceiling, at any size" {
  level = each(0, -7, (1 << 60) + 1, Int.min_value() / 3)
  periods = periods_of([(3, 3 * level), (2, 2 * level)])
  readings = [1.0, 9.0, 0.01, 4.0, 2.0, 7.0, 1e-9]
  expect denton.spread(periods, readings, each(Adjustment.all), [], 2, level, level).values
    == [level; 7]
}

test "one unit decides whether a total is in reach, at any size" {
  bound = (1 << 61) + 1
  expect denton.spread(periods_of([(3, 3 * bound - 1)]), floor: bound) fails :below_floor(
    0,
    3 * bound - 1,
    i128(3 * bound),
  )
  expect denton.spread(periods_of([(3, 3 * bound + 1)]), floor: bound).values.sorted()
    == [bound, bound, bound + 1]
  least = Int.min_value()
  expect denton.spread(periods_of([(5, least)]), ceiling: least) fails :above_ceiling(
    0,
    least,
    5 * i128(least),
  )
}

test "a provisional value that's too large for an Int is cut to just the ceiling" {
  ceiling = each(25, (1 << 53) + 1, Int.max_value())
  readings = [1e-5, 1e-5, each(1e30, 1e308), 1e-5]
  expect denton.spread(periods_of([(2, 21)]), readings, unfinished: 2, ceiling: ceiling).values
    == [10, 11, ceiling, 10]
}

test "a missing reading that's marked by the largest float doesn't spoil the step before it" {
  readings = [0.1, 1.0, F64.max_value()]
  periods = periods_of([(1, 15_222)])
  expect denton.spread(periods, readings, :proportional, [15_222], 2, 0, 1_000_000).values
    == [15_222, 152_220, 1_000_000]
}

test "a ratio of 0 gives 0 for the largest float too" {
  readings = [0.001, 0.1, 2.0, 300.0, F64.max_value()]
  periods = periods_of([(1, 2414), (1, 0)])
  expect denton.spread(periods, readings, :proportional, [], 3, 0, 1_000_000).values
    == [2414, 0, 0, 0, 0]
}

test "a floor rescues a series whose unbounded path is too large" {
  tiny = each(1e-30, 1e-200)
  periods = periods_of([(3, 300), (3, 30)])
  readings = [10.0, 10.0, 10.0, tiny, tiny, tiny]
  expect denton.spread(periods, readings) fails :out_of_range
  expect denton.spread(periods, readings, floor: 0).values == [0, 0, 300, 6, 11, 13]
}

test "the steady value takes no notice of the bounds" {
  // It's -0.25, which leaves 0.25 for each later step. From the floor, each would get 0.5.
  readings = [0.0, 0.0, 0.0, 0.0, 0.5, 0.5, 0.5, 0.5]
  series = denton.spread(periods_of([(4, -1)]), readings, :additive, [0, 0, -1, 0], 4, floor: 0)
  expect series.values[4..] == [0, 0, 1, 0]
}
