// Gives the exact model the arguments that `spread` takes.

import denton { Adjustment, Period }
import ../model { Constraint, ExactPath }

pub fn totals_of(periods: [Period]) -> List<Constraint> {
  var totals = List<Constraint>(), start = 0
  for period in periods {
    totals.push(Constraint { start, end: start + period.length, total: period.total })
    start += period.length
  }

  totals
}

// For no indicator, pass readings of zero.
pub fn exact_path(
  periods: [Period],
  readings: [F64],
  adjustment: Adjustment,
  frozen: [Int],
) -> ExactPath {
  var constraints = totals_of(periods).filter(total => total.end > frozen.size)
  for at, value in frozen {
    constraints.push(Constraint { start: at, end: at + 1, total: value })
  }

  if adjustment is :proportional and readings.all(reading => reading > 0.0) {
    model.exact_path(constraints, readings, readings.map(_ => 0.0))
  } else {
    model.exact_path(constraints, readings.map(_ => 1.0), readings)
  }
}
