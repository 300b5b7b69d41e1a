// Published values were rounded, so the series carries on from the last one's steady value if
// that's less than 1 away.

import denton { Adjustment, Period }

// Returns what follows the frozen values.
fn after(
  frozen: [Int],
  periods: [Period],
  unfinished: Int,
  indicator: [F64]? = none,
  adjustment: Adjustment = :proportional,
) -> List<Int> {
  copy denton.spread(periods, indicator, adjustment, frozen, unfinished).values[frozen.size..]
}

fn weeks_of_readings(weeks: Int) -> List<F64> {
  List.filled_by(7 * weeks, day => if day % 7 < 5 { 1.0 } else { 0.001 })
}

const week = Period { length: 7, total: 500 }
const usual_week: List<Int> = [100, 100, 100, 100, 100, 0, 0]

test "a weekend that was rounded doesn't spoil the provisional week after it" {
  frozen: List<Int> = each(usual_week, [100, 100, 100, 100, 99, 0, 1])
  series = denton.spread([week], weeks_of_readings(2), frozen: frozen, unfinished: 7)
  expect series.values == frozen + usual_week
  expect series.statuses[7..].all(status => status is :provisional)
}

test "a weekend that was rounded doesn't spoil the benchmarked week after it" {
  expect after(usual_week, [week, week], 0, weeks_of_readings(2)) == usual_week
  expect after(usual_week, [week, Period { length: 7, total: 600 }], 0, weeks_of_readings(2))
    == [109, 116, 122, 126, 127, 0, 0]
}

test "the last period guides a value that's frozen in the unfinished one" {
  expect after(usual_week + usual_week[..6], [week], 14, weeks_of_readings(3)) == [0] + usual_week
}

test "with no indicator, the steady value is an even share" {
  expect after([0, 0, 1, 0], [Period { length: 4, total: 1 }], 8) == [0, 0, 1, 0, 0, 0, 1, 0]
}

test "with additive adjustment, the steady value is at one difference from the indicator" {
  readings = [1.0, 2.0, 3.0, 4.0, 5.0, 6.0, 7.0, 8.0]
  expect after([1, 2, 4, 4], [Period { length: 4, total: 11 }], 4, readings, :additive)
    == [5, 6, 8, 8]
}

test "a steady value that's exactly 1 away isn't used" {
  periods = [Period { length: 2, total: 20 }]
  expect after([9, 11], periods, 3) == [11, 11, 11]
  expect after([9, 11], periods, 3, [0.1; 5]) == [11, 11, 11]
}

test "a period whose total is 0 is followed by zeros, whatever came before it" {
  periods = [Period { length: 3, total: 300 }, Period { length: 3, total: 0 }]
  expect after([100, 100, 100, 0, 0, 0], periods, 3) == [0, 0, 0]
}

test "with no period, the series carries on from the published value" {
  expect after([0], [], 3, [0.001, 1.0, 1.0]) == [0, 0]
}
