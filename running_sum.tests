import math

test "it stays at the exact sum, however often its terms repeat" (tenths: List<u16>) {
  var sum = RunningSum(), exact = math.ExactSum.new()
  for count in tenths {
    for _ in 0..100 {
      sum.add(F64(count) / 10.0)
      exact.add(F64(count) / 10.0)
    }

    expect sum.value().is_near(exact.value(), F64.epsilon() * exact.value())
  }
}

test "small terms outlast huge ones that cancel out" {
  var sum = RunningSum()
  for term in [1.0, 1e100, 2.0, -1e100] { sum.add(term) }
  expect sum.value() == 3.0
}
