// These round a path that has no errors.
fn round_exact(path: [F64]) -> List<Int>? { round(path, path.map(_ => 0.0)) }

fn round_exact_to(path: [F64], total: i128) -> List<Int>? {
  round_to_total(path, path.map(_ => 0.0), total)
}

test "the spare units of a level path come at even intervals" {
  expect round_exact_to([0.25; 8], 2) == some([0, 0, 1, 0, 0, 0, 1, 0])
  expect round_exact_to([-10.5; 4], -42) == some([-10, -11, -10, -11])
}

test "a carry of a half leaves whole values alone" {
  expect round_exact([0.5, 0.0, 3.0, 0.5]) == some([0, 0, 3, 1])
}

test "a running sum is a tie only if it's within its errors of one" {
  expect round([0.25, 0.2515, 0.4985], [0.001; 3]) == some([0, 0, 1])
  expect round([0.25, 0.2525, 0.4975], [0.001; 3]) == some([0, 1, 0])
}

test "a carry of a half leaves alone a value that's within its error of being whole" {
  expect round([-0.5, 2.9999, -0.5], [0.001; 3]) == some([0, 3, -1])
}

test "a huge error doesn't make a tie of everything" {
  error = each(1.0, F64.infinity(), F64.nan())
  expect round([0.6, 0.4], [error; 2]) == some([1, 0])
}

test "each value is next to the path, and the running sum is within a half" (
  sixteenths: List<i32>,
) {
  path = sixteenths.map(count => F64(count) / 16.0)
  values = round_exact(path) else panic("these values all fit")
  var drift = 0.0
  for at, value in values {
    drift += F64(value) - path[at]
    expect (F64(value) - path[at]).abs() < 1.0 and drift.abs() <= 0.5
  }
}

test "a total that the path meets doesn't change its rounding" (tenths: List<i32>, total: i32) {
  path = tenths.map(count => F64(count) / 10.0) + [F64(Int(total) * 10 - tenths.sum()) / 10.0]
  expect round_exact_to(path, total) == round_exact(path)
}

test "the units that floats miss go to the largest value" {
  expect round_exact_to([3.0, 1e18, 2.0], 1_000_000_000_000_000_012)
    == some([3, 1_000_000_000_000_000_007, 2])
}

test "a total at either end of Int's range is met" {
  total = each(Int.min_value(), Int.max_value())
  expect round_exact_to([F64(total)], total) == some([total])
}

test "a value that doesn't fit in an Int is refused" {
  value = each(1e19, -1e19, F64.infinity(), F64.nan())
  expect round_exact([1.0, value]) is none
  expect round_exact_to([value, -value], 0) is none
}

expect round_exact_to([1e19], 10_000_000_000_000_000_000) is none
expect round_exact_to([F64.infinity(), 1.0], 5) is none

test "the units that a bound keeps from the largest value go to the next largest" {
  most = 1_000_000_000_000_000_002
  expect round_to_total([3.0, 1e18, 1e17], [0.0; 3], 1_100_000_000_000_000_012, Bounds {
    ceiling: most,
  }) == some([3, most, 100_000_000_000_000_007])
}

test "a total is met inside the bounds, however wrong the path is" (drawn: List<(Int, F64)>) {
  if drawn.is_empty() { return }
  inside = drawn.map(((value, _)) => value)
  path = drawn.map(((_, value)) => if value.is_finite() { value } else { 0.0 })
  bounds = Bounds { floor: inside.min(), ceiling: inside.max() }
  values = round_to_total(path, path.map(_ => 0.0), wide_sum(inside), bounds) else panic("refused")
  expect wide_sum(values) == wide_sum(inside)
  expect values.all(value => bounds.cut(value) == value)
}
