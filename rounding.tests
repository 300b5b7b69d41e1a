test "the spare units of a level path come at even intervals" {
  expect round_to_total([0.25; 8], 2) == some([0, 0, 1, 0, 0, 0, 1, 0])
  expect round_to_total([-10.5; 4], -42) == some([-10, -11, -10, -11])
}

test "a carry of a half leaves whole values alone" {
  expect round([0.5, 0.0, 3.0, 0.5]) == some([0, 0, 3, 1])
}

test "each value is next to the path, and the running sum is within a half" (
  sixteenths: List<i32>,
) {
  path = sixteenths.map(count => F64(count) / 16.0)
  values = round(path) else panic("these values all fit")
  var drift = 0.0
  for at, value in values {
    drift += F64(value) - path[at]
    expect (F64(value) - path[at]).abs() < 1.0 and drift.abs() <= 0.5
  }
}

test "a total that the path meets doesn't change its rounding" (tenths: List<i32>, total: i32) {
  path = tenths.map(count => F64(count) / 10.0) + [F64(Int(total) * 10 - tenths.sum()) / 10.0]
  expect round_to_total(path, total) == round(path)
}

test "the units that floats miss go to the largest value" {
  expect round_to_total([3.0, 1e18, 2.0], 1_000_000_000_000_000_012)
    == some([3, 1_000_000_000_000_000_007, 2])
}

test "a total at either end of Int's range is met" {
  total = each(Int.min_value(), Int.max_value())
  expect round_to_total([F64(total)], total) == some([total])
}

test "a value that doesn't fit in an Int is refused" {
  value = each(1e19, -1e19, F64.infinity(), F64.nan())
  expect round([1.0, value]) is none
  expect round_to_total([value, -value], 0) is none
}

expect round_to_total([1e19], 10_000_000_000_000_000_000) is none
expect round_to_total([F64.infinity(), 1.0], 5) is none
