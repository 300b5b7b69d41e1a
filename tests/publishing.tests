// Publishing after each bill mustn't make the figures swing.

import denton { Adjustment, Period }

// Spreads one period, then two, and so on, each time freezing all the values of the call before.
// `unfinished` gives the number of steps that follow each period.
fn publish_each(
  periods: [Period],
  unfinished: [Int],
  indicator: [F64]? = none,
  adjustment: Adjustment = :proportional,
  floor: Int? = none,
) -> List<Int> {
  var published = List<Int>(), end = 0
  for at, period in periods {
    end += period.length
    so_far = if indicator is some(readings) { some(readings[..end + unfinished[at]]) } else { none }
    published =
      denton.spread(periods[..at + 1], so_far, adjustment, published, unfinished[at], floor).values
  }

  published
}

fn two_years(first: Int, later: Int) -> List<Period> {
  List.filled_by(24, at => Period { length: 30, total: if at == 0 { first } else { later } })
}

test "rent on the 1st doesn't make the other days swing" {
  readings = List.filled_by(24 * 30, day => if day % 30 == 0 { 100.0 } else { 1.0 })
  values = publish_each(two_years(130_000, 129_000), [0; 24], readings, floor: each(none, some(0)))
  expect values[0] == 100_775 and values[29] == 1008
  for day in 30..24 * 30 { expect F64(values[day]) == 1000.0 * readings[day] }
}
