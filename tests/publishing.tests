// Publishing after each bill mustn't make the figures swing.

import denton { Adjustment, Method, Period }
import random

// Spreads one period, then two, and so on, each time freezing all the values of the call before.
// `unfinished` gives the number of steps that follow each period.
fn publish_each(
  periods: [Period],
  unfinished: [Int],
  indicator: [F64]? = none,
  adjustment: Adjustment = :proportional,
  floor: Int? = none,
) -> List<Int> {
  var published = List<Int>(), end = 0
  for at, period in periods {
    end += period.length
    so_far = if indicator is some(readings) { some(readings[..end + unfinished[at]]) } else { none }
    published =
      denton.spread(periods[..at + 1], so_far, adjustment, published, unfinished[at], floor).values
  }

  published
}

fn two_years(first: Int, later: Int) -> List<Period> {
  List.filled_by(24, at => Period { length: 30, total: if at == 0 { first } else { later } })
}

test "rent on the 1st doesn't make the other days swing" {
  readings = List.filled_by(24 * 30, day => if day % 30 == 0 { 100.0 } else { 1.0 })
  values = publish_each(two_years(130_000, 129_000), [0; 24], readings, floor: each(none, some(0)))
  expect values[0] == 100_775 and values[29] == 1008
  for day in 30..24 * 30 { expect F64(values[day]) == 1000.0 * readings[day] }
}

test "publishing provisional values doesn't make the days swing" {
  values = publish_each(two_years(30_300, 30_000), [15; 24])
  expect values[..45] == [1010; 45]
  expect values[45..60]
    == [1006, 1003, 1000, 997, 994, 992, 990, 988, 986, 984, 984, 982, 982, 981, 981]
  expect values[60..] == [1000; 675]
}

// Returns 100 periods of uneven length, and their readings, which peak on the same few days in
// each. After the first, each total is what `steady` gives for its readings.
fn settled_bills(edit rng: random.Rng, steady: fn(Int) -> Int) -> (List<Period>, List<Int>) {
  days = rng.between(2, 28)
  var pattern = List.filled_by(days + 3, _ => rng.between(1, 3))
  for _ in 0..rng.below(4) { pattern[rng.below(1 + rng.below(days))] = 1 << rng.below(11) }
  months = List.filled_by(100, _ => copy pattern[..days + rng.below(4)])
  var periods = months.map(own => {
    Period { length: own.size, total: own.sum(reading => steady(reading)) }
  })

  periods[0].total += rng.between(-100_000, 100_000)
  (periods, months.flat_map(own => copy own))
}

// Each period's last value is rounded by up to a half, and up to 3/4 of its gap from the steady
// ratio is passed on. So rounding can keep a gap of up to 2 in the ratio, but no more.
test "publishing after each bill settles at the totals' ratio, wherever the readings peak" (
  seed: Int,
) {
  var rng = random.new(seed)
  ratio = rng.between(-100_000, 100_000)
  (periods, readings) = settled_bills(edit rng, reading => ratio * reading)
  values = publish_each(periods, [0; 100], readings.map(reading => F64(reading)))
  for step in values.size * 3 / 4..values.size {
    expect (values[step] - ratio * readings[step]).abs() <= 2 * readings[step]
  }
}

// The first bill's provisional values disturb the second period, and that's the end of it.
test "publishing provisional values after each bill settles by the third, with any method" (
  seed: Int,
) {
  method = each(Method.no_indicator, Method.proportional, Method.additive)
  var rng = random.new(seed)
  level = rng.between(-100_000, 100_000)
  (bills, readings) = settled_bills(edit rng, reading => steady_value(method, level, reading))
  periods = bills[..12]
  unfinished = bills[1..13].map(next => rng.between(1, next.length - 1))
  floats = readings.map(reading => F64(reading))
  indicator = if method is :no_indicator { none } else { some(floats[..]) }
  adjustment: Adjustment = if method is :additive { :additive } else { :proportional }
  values = publish_each(periods, unfinished, indicator, adjustment)
  for step in periods[0].length + periods[1].length..values.size {
    expect values[step] == steady_value(method, level, readings[step])
  }
}

fn steady_value(method: Method, level: Int, reading: Int) -> Int {
  match method {
    :no_indicator => level
    :proportional => level * reading
    :additive | :additive_fallback(_) => level + reading
  }
}

// README.md gives the rest as limits.
test "freezing a period whole, and its provisional values in a later call, can still swing" {
  periods = two_years(30_300, 30_000)
  var published = List<Int>()
  for count in 1..=24 {
    for unfinished in [0, 15] {
      published = denton.spread(periods[..count], frozen: published, unfinished: unfinished).values
    }
  }

  expect published[719] == -26_738_634
}

test "publishing provisional values with only every second bill can still swing" {
  unfinished = List.filled_by(24, at => if at % 2 == 0 { 20 } else { 0 })
  expect publish_each(two_years(30_300, 30_000), unfinished)[719] == -3470
}

test "the rounding of a tiny last value can keep up a swing that doesn't grow" {
  month = [5.0] + List.filled(28, 1.0) + [0.001]
  readings = List.filled_by(24 * 30, day => month[day % 30])
  values = publish_each(two_years(66_002, 33_001), [0; 24], readings)
  expect values[600..660] == values[660..]
  expect values[688..690] == [1645, 2] and values[718..] == [355, 0]
}
