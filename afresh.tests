fn peaked(first: Int, length: Int, last: Int) -> List<F64> {
  [F64(first)] + List.filled(length - 2, 1.0) + [F64(last)]
}

test "exactly 1.75 isn't enough, whichever side of it decimal readings put the floats" {
  readings = each(peaked(7, 8, 1), peaked(26, 9, 1), peaked(35, 9, 28), peaked(6, 15, 2))
  for hundredths in 1..500 {
    expect not is_needed(readings.map(reading => reading * F64(hundredths) / 100.0))
  }
}

test "a little over 1.75 is enough" { expect is_needed([7.000_000_001] + List.filled(7, 1.0)) }

test "the answer is the same at either end of a float's range" {
  power = each(-1074, 0, 1020)
  expect is_needed(peaked(8, 30, 1).map(reading => reading.ldexp(power)))
  expect not is_needed(peaked(7, 30, 1).map(reading => reading.ldexp(power)))
}
