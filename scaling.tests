test "readings measure the same, and keep their ratio, at either end of a float's range" {
  power = each(-1074, 0, 1021)
  readings = [3.0, 6.0].map(reading => reading.ldexp(power))
  scale = Scale.suiting(readings)
  expect readings.map(reading => scale.measure(reading)) == [0.375, 0.75]

  ratio = Ratio { value: 800.0, scale }
  expect readings.map(reading => ratio.times(reading)) == [300.0, 600.0]
  expect ratio.on_scale(Scale.suiting(readings[..1])) == 400.0
}
