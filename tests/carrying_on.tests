// Published values were rounded, so the series carries on from the last one's steady value if
// that's less than 1 away.

import denton { Adjustment, Period }
import random
import ./helpers { after, usual_week, week, weeks_of_readings }
import ./reference

test "a weekend that was rounded doesn't spoil the provisional week after it" {
  frozen: List<Int> = each(usual_week, [100, 100, 100, 100, 99, 0, 1])
  series = denton.spread([week], weeks_of_readings(2), frozen: frozen, unfinished: 7)
  expect series.values == frozen + usual_week
  expect series.statuses[7..].all(status => status is :provisional)
}

test "a weekend that was rounded doesn't spoil the benchmarked week after it" {
  expect after(usual_week, [week, week], 0, weeks_of_readings(2)) == usual_week
  expect after(usual_week, [week, Period { length: 7, total: 600 }], 0, weeks_of_readings(2))
    == [109, 116, 122, 126, 127, 0, 0]
}

test "the last period guides a value that's frozen in the unfinished one" {
  expect after(usual_week + usual_week[..6], [week], 14, weeks_of_readings(3)) == [0] + usual_week
}

test "with no indicator, the steady value is an even share" {
  expect after([0, 0, 1, 0], [Period { length: 4, total: 1 }], 8) == [0, 0, 1, 0, 0, 0, 1, 0]
}

test "with additive adjustment, the steady value is at one difference from the indicator" {
  readings = [1.0, 2.0, 3.0, 4.0, 5.0, 6.0, 7.0, 8.0]
  expect after([1, 2, 4, 4], [Period { length: 4, total: 11 }], 4, readings, :additive)
    == [5, 6, 8, 8]
}

test "a steady value that's exactly 1 away isn't used" {
  periods = [Period { length: 2, total: 20 }]
  expect after([9, 11], periods, 3) == [11, 11, 11]
  expect after([9, 11], periods, 3, [0.1; 5]) == [11, 11, 11]
}

test "a period whose total is 0 is followed by zeros, whatever came before it" {
  periods = [Period { length: 3, total: 300 }, Period { length: 3, total: 0 }]
  expect after([100, 100, 100, 0, 0, 0], periods, 3) == [0, 0, 0]
}

test "with no period, the series carries on from the published value" {
  expect after([0], [], 3, [0.001, 1.0, 1.0]) == [0, 0]
}

// Each steady value is 30, in decimals.
test "a gap of 1 counts as 1, whichever side of it decimal readings put the floats" {
  periods = [Period { length: 2, total: 40 }]
  last = each(29, 31)
  for tenths in 1..300 {
    tripled = [tenths, 3 * tenths, 3 * tenths].map(reading => F64(reading) / 10.0)
    expect after([40 - last, last], periods, 1, tripled) == [last]
    risen = [10_100, 10_300, 10_300].map(reading => F64(reading + tenths) / 10.0)
    expect after([40 - last, last], periods, 1, risen, :additive) == [last]
  }
}

// The steady value is 2.05, and the next two are 2.25 each.
test "a tie is seen after a steady value whose readings were worked out in floats" {
  readings =
    [-918, -917, -919, -917, -917, -919, -917, -919, -917, -917].map(tenths => F64(tenths) * 0.1)
  expect after(
    [-2, 4, 2, 3, 3, 3, -3, 2],
    [Period { length: 6, total: 13 }],
    4,
    readings,
    :additive,
  ) == [2, 2]
}

// The first three readings cancel out, so the steady value is 0.25, and so is each later one.
test "a tie is seen after a steady value, however widely its period's decimal readings range" (
  one: i32,
  other: i32,
) {
  tenths = [Int(one), other, -(Int(one) + other), 0, 0, 0, 0, 0]
  readings = tenths.map(count => F64(count) / 10.0)
  expect after([1, 0, 0, 0], [Period { length: 4, total: 1 }], 4, readings, :additive)
    == [0, 0, 1, 0]
}

test "a gap that's just under 1 is told from 1, with small readings or huge whole ones" {
  periods = [Period { length: 1000, total: 1 }]
  frozen = List.filled(999, 0) + [1]
  readings = List.filled(1002, each(0.1, 1e15, 1e308))
  expect after(frozen, periods, 2) == [0, 0]
  expect after(frozen, periods, 2, readings, each(Adjustment.all)) == [0, 0]
}

test "a high level of fractional readings doesn't put every gap in doubt" {
  readings = [4e15 + 0.5; 4]
  expect after([0, 1], [Period { length: 2, total: 1 }], 2, readings, :additive) == [0, 1]
}

test "an additive steady value is found though huge readings cancel the total" {
  huge = 1 << 60
  readings = [F64(huge), 0.0, 0.0, 0.0]
  expect after([huge + 1, 0], [Period { length: 2, total: huge + 1 }], 2, readings, :additive)
    == [0, 1]
}

test "a partly frozen period is guided by its whole total, and shares out just the rest" {
  from_sunday = weeks_of_readings(2)[6..13]
  expect after([0], [week], 0, from_sunday) == [100, 100, 100, 100, 100, 0]
  expect after([1], [week], 0, from_sunday).sum() == 499
}

// README.md gives this as a limit.
test "benchmarked steps follow the rounded remainder that's left to a period's tiny steps" {
  expect after(usual_week[..6], [week, week], 0, weeks_of_readings(2))
    == [0, 45, 82, 109, 127, 137, 0, 0]
}

test "extreme readings in the guide period don't get an ordinary series refused" {
  extreme = each(5e-324, 2.3e-308, 1e308)
  readings = [extreme, extreme, 1.0, 1.0, 1.0]
  adjustment = each(Adjustment.all)
  periods = [Period { length: 3, total: 85 }, Period { length: 2, total: 10 }]
  expect after([40, 40, 5], periods, 0, readings, adjustment) == [5, 5]
  half = each(0, 40)
  guide = Period { length: 2, total: 2 * half }
  expect after([half, half, 5], [guide], 3, readings, adjustment) == [5, 5]
}

// README.md gives this as a limit.
test "a steady ratio that's too large is refused, as it is with nothing frozen" {
  frozen: List<Int> = each([], [0, 0, 1, 0])
  readings = [1e-300, 1e-300, 1e-300, 1e-300, 1.0]
  expect after(frozen, [Period { length: 4, total: 1 }], 1, readings) fails :out_of_range
}

// Publishes up to the end of each period in turn.
fn expect_unchanged(periods: [Period], unfinished: Int, indicator: [F64]?, adjustment: Adjustment) {
  values = denton.spread(periods, indicator, adjustment, [], unfinished).values
  for period in reference.totals_of(periods) {
    expect after(values[..period.end], periods, unfinished, indicator, adjustment)
      == values[period.end..]
  }
}

// Returns periods, and whole readings that add up to `unit` for each `share` of each one's total.
// The readings go on for a few more steps.
fn in_proportion(edit rng: random.Rng, share: Int, unit: Int) -> (List<Period>, List<Int>) {
  var periods = List<Period>(), readings = List<Int>()
  for _ in 0..rng.between(1, 5) {
    length = rng.between(1, 31)
    var own = List.filled_by(length, _ => if rng.chance(0.3) { 1 } else { rng.between(1, unit) })
    own[rng.below(own.size)] += (-own.sum()).floor_mod(unit)
    periods.push(Period { length: own.size, total: own.sum() / unit * share })
    readings.append(own)
  }

  (periods, readings + List.filled_by(rng.below(20), _ => rng.between(1, unit)))
}

test "publishing changes no later figure, where the totals keep one ratio to the indicator" (
  seed: Int,
) {
  unit = each(2, 6, 10, 1000)
  var rng = random.new(seed)
  share = rng.between(-9, 9) * Int(10).pow(rng.below(7)) + rng.below(2)
  (periods, readings) = in_proportion(edit rng, share, unit)
  unfinished = readings.size - periods.sum(period => period.length)
  for scale in [1.0, 10.0, 1000.0] {
    indicator = readings.map(reading => F64(reading) / scale)
    expect_unchanged(periods, unfinished, indicator, :proportional)
  }
}

test "publishing changes no later figure, where the totals keep one difference or one level" (
  seed: Int,
) {
  var rng = random.new(seed)
  unit = rng.between(1, 12)
  share = rng.between(-100, 100)
  level = List.filled_by(rng.between(1, 5), _ => {
    units = rng.between(1, 4)
    Period { length: units * unit, total: units * share }
  })

  unfinished = rng.below(20)
  expect_unchanged(level, unfinished, none, :proportional)

  moves = List.filled_by(level.sum(period => period.length) + unfinished, _ => rng.between(-99, 99))
  periods = reference.totals_of(level).map(period => {
    Period {
      length: period.end - period.start,
      total: period.total + moves[period.start..period.end].sum(),
    }
  })

  // Every reading is negative, so proportional adjustment falls back.
  base = each(-100.0, -1e15)
  expect_unchanged(periods, unfinished, moves.map(move => base + F64(move)), each(Adjustment.all))
}

test "publishing changes no later figure, however tiny the weekend's readings are" (total: i32) {
  weekend = each(0.02, 1e-20, 2.3e-308, 5e-324)
  weekday = each(1.0, 1000.0, 1e308)
  readings = weeks_of_readings(3, weekday, weekend)
  expect_unchanged([Period { length: 7, total }; 2], 7, readings, :proportional)
}
