type Digits = Int where -999_999_999_999_999 <= it <= 999_999_999_999_999

fn decimal(digits: Int, places: Int) -> F64 {
  "{digits}e-{places}".to_float() else panic("that's a number")
}

test "readings of up to 15 digits differ just as their decimals do" (one: Digits, other: Digits) {
  for places in 0..=15 {
    expect difference(decimal(one, places), decimal(other, places))
      == Estimate { value: decimal(one - other, places), error: 0.0 }
  }
}

test "the error covers what longer readings lose" (level: Digits) {
  thousandths = level / 10 * 1000
  found = difference(decimal(thousandths + 789, 3), decimal(thousandths + 123, 3))
  expect found.value.is_near(0.666, found.error)
}
