// Turns one period of a path into whole numbers.
//
// The running sum is what's rounded, so the units that the fractions add up to come at even
// intervals. The largest remainder method would bunch them together, and so put a jump in a level
// path.
//
// On a tie, the unit waits for a later step. Floats seldom land on a tie exactly, so each value
// comes with an error, and a running sum that's within its errors of a tie is taken for one.

import ./bounds { Bounds }
import ./estimates { allowance_for }

// Rounding is proved to succeed on numbers whose sizes add up to this. Many larger ones fit too.
pub const safe_size = 4_000_000_000_000_000_000

// Rounds a period that has no total, and whose path is inside the bounds. Returns none if a value
// doesn't fit in an Int.
pub fn round(path: [F64], errors: [F64], bounds: Bounds = Bounds {}) -> List<Int>? {
  require errors.size == path.size
  claim if result is some(values) { values.size == path.size and bounds.allow_all(values) }
  claim if gross(path) <= safe_size { result is not none }

  to_ints(carry_fractions(path, errors), bounds)
}

// Rounds a period whose path adds up to total inside the bounds, as nearly as floats can. Returns
// none if a value doesn't fit in an Int.
pub fn round_to_total(
  path: [F64],
  errors: [F64],
  total: i128,
  bounds: Bounds = Bounds {},
) -> List<Int>? {
  require not path.is_empty(), errors.size == path.size
  proved require bounds.allow_sum(total, path.size)
  claim if result is some(values) {
    values.size == path.size and values.sum() == total and bounds.allow_all(values)
  }

  claim if gross(path) + magnitude(total) <= safe_size { result is not none }

  if not path.all(value => value.is_finite()) { return none }

  // The largest value is whatever the others leave. That's just its own rounding, until totals are
  // so large that floats miss whole units, and then it's the value that the error disturbs least.
  largest = path.find_max_by(value => value.abs()) else never
  var rounded = carry_fractions(path, errors)
  rounded[largest] = 0.0
  var values = try to_ints(rounded, bounds)
  values[largest] = 0

  // One bound moves values only away from the side where they could overflow.
  spec most = 2 * gross(path) + 4 * path.size
  prove if gross(path) <= safe_size and bounds.ceiling is none { values.sum() >= -most }
  prove if gross(path) <= safe_size and bounds.floor is none { values.sum() <= most }

  wanted = try total.checked_sub(wide_sum(values))
  values[largest] = try bounds.cut(wanted)
  if wanted != values[largest] { pass_on(edit values, path, total, bounds) }
  values
}

// Makes the values add up to the total, when a bound has stopped the largest from doing so. Each
// takes what it can of the difference, in order of its size on the path.
fn pass_on(edit values: List<Int>, path: [F64], total: i128, bounds: Bounds) {
  proved require values.size == path.size
  proved require bounds.allow_all(values) and bounds.allow_sum(total, values.size)
  proved require if values.sum() < total { bounds.ceiling is not none }
  proved require if values.sum() > total { bounds.floor is not none }
  claim values.size == path.size and values.sum() == total and bounds.allow_all(values)

  var sum = wide_sum(values)
  bound = (if sum < total { bounds.ceiling } else { bounds.floor }) else return
  order = List.filled_by(path.size, at => at).sorted_by(at => -path[at].abs())
  for done, at in order {
    invariant values.size == path.size and sum == values.sum() and bounds.allow_all(values)
    invariant if (old values).sum() < total { sum <= total } else { sum >= total }
    invariant every step in order[..done] { values[step] == bound }

    others = sum - values[at]
    if (if sum < total { others + bound >= total } else { others + bound <= total }) {
      values[at] = Int(total - others)
      return
    }

    values[at] = bound
    sum = others + bound
  }
}

// Adds up Ints in a type that their sum can't overflow.
pub fn wide_sum(values: [Int]) -> i128 {
  claim result == values.sum()
  claim Int.min_value() * values.size <= result <= Int.max_value() * values.size

  values.sum(value => i128(value))
}

// Moves each value to the whole number just below or above it, so that the running sum stays within
// half a unit of the path's, give or take its errors.
fn carry_fractions(path: [F64], errors: [F64]) -> List<F64> {
  require errors.size == path.size
  claim result.size == path.size
  claim every at, value in path { stays_near(value, result[at]) }

  var rounded = List<F64>(), carry = 0.0, carry_error = 0.0
  rounded.reserve(path.size)
  for at, value in path {
    invariant rounded.size == at and every i in 0..at { stays_near(path[i], rounded[i]) }

    // A whole number that floats have left just short mustn't lose its unit to a tied carry.
    whole = (value + allowance_for(errors[at]) * value.sign()).trunc()
    carry += value - whole
    carry_error += errors[at] + F64.epsilon()

    // A carry of a half is kept. If it were paid out, the next step would take it back.
    extra = if carry.abs() > 0.5 + allowance_for(carry_error) { carry.sign() } else { 0.0 }
    carry -= extra
    proof near_in_floats(value, whole + extra)
    rounded.push(whole + extra)
  }

  rounded
}

// Only float error can have taken a value outside the bounds.
fn to_ints(wholes: [F64], bounds: Bounds) -> List<Int>? {
  claim if result is some(values) {
    values.size == wholes.size
      and every at, whole in wholes { bounds.cut_whole(whole) == some(values[at]) }
  }

  claim if result is none {
    any whole in wholes { whole.to_int() is none }
  }

  var values = List<Int>()
  values.reserve(wholes.size)
  for whole in wholes { values.push(try bounds.cut_whole(whole)) }
  values
}

pub spec fn magnitude(number: Int) -> Int {
  if number < 0 { -number } else { number }
}

// The size of a value's whole part. A NaN, or a value beyond an Int, counts as huge.
pub spec fn whole_size(value: F64) -> Int {
  claim result >= 0

  magnitude(value.to_int() else Int.max_value())
}

// What a path adds up to, without its signs or its fractions.
pub spec fn gross(path: [F64]) -> Int {
  claim result >= 0

  path.sum(value => whole_size(value))
}

// This is far looser than rounding is, but it's enough to rule out overflow.
spec fn stays_near(value: F64, rounded: F64) -> Bool {
  whole_size(value) > safe_size or whole_size(rounded) <= 2 * whole_size(value) + 4
}

proof fn near_in_floats(value: F64, rounded: F64) {
  require if value.abs() <= 5e18 { rounded.abs() <= 1.5 * value.abs() + 2.0 }
  claim stays_near(value, rounded)
}
