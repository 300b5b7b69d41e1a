// Lemmas for the claims that rounding succeeds on numbers of a safe size.

part of rounding

// This is far looser than rounding is, but it's enough to rule out overflow.
spec fn stays_near(value: F64, rounded: F64) -> Bool {
  whole_size(value) > safe_size or whole_size(rounded) <= 2 * whole_size(value) + 4
}

proof fn each_within_gross(path: [F64]) {
  claim every value in path { whole_size(value) <= gross(path) }
}

proof fn sum_stays_near(path: [F64], values: [Int]) {
  require values.size == path.size
  require every at, value in values { magnitude(value) <= 2 * whole_size(path[at]) + 4 }
  claim magnitude(values.sum()) <= 2 * gross(path) + 4 * path.size

  if path.size > 0 {
    sum_stays_near(path[..path.size - 1], values[..path.size - 1])
  }
}

proof fn near_in_floats(value: F64, rounded: F64) {
  require if value.abs() <= 5e18 { rounded.abs() <= 1.5 * value.abs() + 2.0 }
  claim stays_near(value, rounded)
}

pub proof fn gross_of_part(path: [F64], start: Int, end: Int) {
  require 0 <= start <= end <= path.size
  claim gross(path[start..end]) <= gross(path)
}
