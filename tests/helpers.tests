// Helpers that several files of tests share.

import denton { Adjustment, Period }

// Takes each period's length and total.
pub fn periods_of(pairs: [(Int, Int)]) -> List<Period> {
  pairs.map(((length, total)) => Period { length, total })
}

pub fn weeks_of_readings(weeks: Int, weekday: F64 = 1.0, weekend: F64 = 0.001) -> List<F64> {
  List.filled_by(7 * weeks, day => if day % 7 < 5 { weekday } else { weekend })
}

// A week's bill, and what it's spread as with the default readings.
pub const week = Period { length: 7, total: 500 }
pub const usual_week: List<Int> = [100, 100, 100, 100, 100, 0, 0]

// Returns what follows the frozen values.
pub fn after(
  frozen: [Int],
  periods: [Period],
  unfinished: Int,
  indicator: [F64]? = none,
  adjustment: Adjustment = :proportional,
) -> List<Int> {
  copy denton.spread(periods, indicator, adjustment, frozen, unfinished).values[frozen.size..]
}
