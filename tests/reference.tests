// Gives the exact model the arguments that `spread` takes.

import denton { Adjustment, Period }
import ../model { Band, Constraint, ExactPath, Fraction }

pub fn totals_of(periods: [Period]) -> List<Constraint> {
  var totals = List<Constraint>(), start = 0
  for period in periods {
    totals.push(Constraint { start, end: start + period.length, total: period.total })
    start += period.length
  }

  totals
}

// Returns the frozen values, and then the path. For no indicator, pass readings of zero.
pub fn exact_path(
  periods: [Period],
  readings: [F64],
  adjustment: Adjustment,
  frozen: [Int],
) -> ExactPath {
  (weights, offsets) = weights_and_offsets(readings, adjustment)
  constraints = constraints_of(periods, readings, adjustment, frozen)
  var path = model.exact_path(constraints, weights, offsets)
  path.end_with(overall_values(periods, frozen, weights, offsets))
  for at, value in frozen { path.numerators[at] = path.denominator.mul_int(value) }
  path
}

// The same, with its benchmarked steps inside the bounds, and its provisional ones cut to them.
pub fn exact_path_within(
  periods: [Period],
  readings: [F64],
  adjustment: Adjustment,
  frozen: [Int],
  floor: Int?,
  ceiling: Int?,
) -> ExactPath {
  (weights, offsets) = weights_and_offsets(readings, adjustment)
  constraints = constraints_of(periods, readings, adjustment, frozen)
  end = max(frozen.size, periods.sum(period => period.length))
  band = Band { start: frozen.size, end, floor, ceiling }
  var path = model.exact_path_within(band, constraints, weights, offsets)
  path.end_with(overall_values(periods, frozen, weights, offsets))
  for at in end..readings.size {
    bound = Band { ..band, end: readings.size }.passed_by(path, at) else continue
    path.numerators[at] = path.denominator.mul_int(bound)
  }

  for at, value in frozen { path.numerators[at] = path.denominator.mul_int(value) }
  path
}

// The same as `exact_path`, by the textbook's equations. The readings have to be whole numbers.
pub fn best_path(
  periods: [Period],
  readings: [F64],
  adjustment: Adjustment,
  frozen: [Int],
) -> List<F64> {
  (weights, offsets) = weights_and_offsets(readings, adjustment)
  path = model.best_path(constraints_of(periods, readings, adjustment, frozen), weights, offsets)
  overall = overall_values(periods, frozen, weights, offsets).map(value => {
    value.numerator.divide_to_float(value.denominator) else panic("too large")
  })

  frozen.map(value => F64(value)) + path[frozen.size..path.size - overall.size] + overall
}

// Rounds each period of the path by itself, and then the unfinished one.
pub fn rounded(path: ExactPath, periods: [Period]) -> List<Int> {
  finished = totals_of(periods).flat_map(total => path.rounded(total.start, total.end))
  finished + path.rounded(finished.size, path.numerators.size)
}

// Returns the provisional values if the last period is frozen in part but not whole, or else none
// of them.
fn overall_values(
  periods: [Period],
  frozen: [Int],
  weights: [F64],
  offsets: [F64],
) -> List<Fraction> {
  last = copy totals_of(periods).last() else return []
  if not (last.start < frozen.size < last.end) { return [] }
  List.filled_by(
    weights.size - last.end,
    at => model.steady_gap(last, last.end + at, 0, weights, offsets),
  )
}

fn is_proportional(readings: [F64], adjustment: Adjustment) -> Bool {
  adjustment is :proportional and readings.all(reading => reading > 0.0)
}

fn weights_and_offsets(readings: [F64], adjustment: Adjustment) -> (List<F64>, List<F64>) {
  if is_proportional(readings, adjustment) {
    (copy readings, readings.map(_ => 0.0))
  } else {
    (readings.map(_ => 1.0), copy readings)
  }
}

fn constraints_of(
  periods: [Period],
  readings: [F64],
  adjustment: Adjustment,
  frozen: [Int],
) -> List<Constraint> {
  (weights, offsets) = weights_and_offsets(readings, adjustment)
  totals = totals_of(periods)
  var constraints = totals.filter(total => total.end > frozen.size)
  if is_proportional(readings, adjustment)
      and constraints.first() is some(open)
      and model.starts_afresh(readings[frozen.size..open.end]) {
    // With nothing to hold the frozen steps, the change from them costs nothing.
    rest = open.total - frozen[open.start..].sum(value => i128(value))
    return [Constraint.of_wide(frozen.size, open.end, rest)] + constraints[1..]
  }

  for at, value in frozen {
    constraints.push(Constraint { start: at, end: at + 1, total: value })
  }

  last = frozen.size - 1
  guide = totals.last_where(total => total.start <= last) else return constraints
  gap = model.steady_gap(guide, last, frozen[last], weights, offsets)
  if gap.numerator.divide_to_float(gap.denominator) is some(size) and size.abs() < 1.0 {
    // The step's period moves with it, so that its other steps share the same rest.
    for edit constraint in constraints {
      if constraint.start <= last < constraint.end { constraint.fraction = gap }
    }
  }

  constraints
}
