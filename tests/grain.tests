// Provisional values in round numbers.

import denton { Period, Refusal }
import random
import ./cases { Case, drawn_case }

fn one_period(length: Int, total: Int) -> List<Period> { [Period { length, total }] }

test "a grain changes only the provisional values" {
  bills = [Period { length: 3, total: 300 }, Period { length: 2, total: 260 }]
  cold = [9.0, 10.0, 12.0, 11.0, 10.0, 8.0, 9.0]
  plain = denton.spread(bills, cold, frozen: [84], unfinished: 2, grain: 1)
  series = denton.spread(bills, cold, frozen: [84], unfinished: 2, grain: 10)
  expect plain.values == [84, 94, 122, 132, 128, 103, 115]
  expect series.values == [84, 94, 122, 132, 128, 100, 120]
  expect series.statuses == plain.statuses and series.method == plain.method
}

test "a small value may become 0" {
  readings = [1.0, 1.0, 1.0, 2.0, 0.5, 0.03]
  expect denton.spread(one_period(2, 2468), readings, unfinished: 4, grain: 100).values
    == [1234, 1234, 1200, 2500, 600, 0]
}

test "a tie goes away from zero, and nothing is carried" {
  sign = each(1, -1)
  expect denton.spread(one_period(2, sign * 50), unfinished: 3, grain: 10).values
    == [25, 25, 30, 30, 30].map(value => sign * value)
}

test "it's the whole number that's rounded, and not the path" {
  expect denton.spread(one_period(2, 29), unfinished: 4).values == [14, 15, 14, 15, 14, 15]
  expect denton.spread(one_period(2, 29), unfinished: 4, grain: 10).values
    == [14, 15, 10, 20, 10, 20]
}

test "a grain works after a fallback" {
  readings = [0.0, 4.0, 8.0, 9.0, 10.0, -10.0, -11.0]
  series = denton.spread(one_period(3, 36), readings, unfinished: 4, grain: 5)
  expect series.values == [8, 12, 16, 15, 20, 0, -5] and series.method == :additive_fallback(0)
}

test "a grain does nothing if no step is provisional" {
  expect denton.spread(one_period(3, 301), grain: 100).values == [100, 101, 100]
  expect denton.spread([], grain: 100).values == []
}

test "frozen values in the unfinished period are left alone" {
  expect denton.spread([], frozen: [27], unfinished: 2, grain: 10).values == [27, 30]
  expect denton.spread(one_period(2, 50), frozen: [25, 25, 27], unfinished: 3, grain: 10).values
    == [25, 25, 27, 30, 30]
}

test "a multiple that's too large is refused, if it's needed" {
  unit = each(1, -1) * 1_000_000_000_000_000_000
  periods = one_period(1, 9 * unit)
  expect denton.spread(periods, unfinished: 1, grain: 4 * unit.abs()).values == [9 * unit, 8 * unit]

  grain = 5 * unit.abs()
  expect denton.spread(periods, unfinished: 1, grain: grain) fails :out_of_range

  (least, most) = (Int.min_value(), Int.max_value())
  expect denton.spread(periods, unfinished: 1, floor: least, ceiling: most, grain: grain).values
    == [9 * unit, 5 * unit]
}

// With no grain and no bounds, these would be 3, 14 and 27.
fn provisional_within(floor: Int?, ceiling: Int?) -> List<Int> {
  readings = [10.0, 3.0, 14.0, 27.0]
  series = denton.spread([], readings, :additive, [10], 4, floor, ceiling, grain: 10)
  copy series.values[1..]
}

test provisional_within {
  none, none => [0, 10, 30]
  0, 30      => [0, 10, 30]
  1, none    => [10, 10, 30]
  none, 25   => [0, 10, 20]
  11, 29     => [20, 20, 20]
  11, 19     => [11, 14, 19]
}

test "a grain below 1 is refused, even if no step is provisional" {
  grain = each(0, -5, Int.min_value())
  expect denton.spread(one_period(2, 20), grain: grain) fails :grain_below_one(grain)
  expect denton.spread([], grain: grain) fails :grain_below_one(grain)
}

test "a bad grain is reported after other malformed input, and before any refusal of a total" {
  periods = one_period(2, 20)
  expect denton.spread(periods, frozen: [10, 11], grain: -5) fails :grain_below_one(-5)
  expect denton.spread(periods, floor: 11, grain: -5) fails :grain_below_one(-5)
  expect denton.spread(periods, [1.0; 3], frozen: [10, 11], grain: -5) fails :indicator_size(2, 3)
  expect denton.spread(periods, floor: 1, ceiling: 0, grain: -5) fails :floor_above_ceiling(1, 0)
}

expect "{Refusal.grain_below_one(-5)}" == "the grain is -5, but has to be at least 1"

test "a grain moves just the provisional values, to the nearest multiples inside the bounds" (
  seed: Int,
) {
  var rng = random.new(seed)
  bounded = drawn_case(edit rng, 5, each(3, 12, 100))
  drawn = each(bounded, Case { ..bounded, floor: none, ceiling: none })
  grain = rng.between(1, 20)
  var expected = drawn.spread()
  for step, edit value in expected.values {
    if expected.statuses[step] is not :provisional { continue }
    around = List.filled_by(4 * grain, at => value - 2 * grain + at)
    inside = around.filter(number => number % grain == 0 and drawn.allows(number))
    value = inside.min_by(number => ((number - value).abs(), -number.abs())) else value
  }

  expect drawn.spread(grain) == expected
}
