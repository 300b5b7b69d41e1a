// Spreads ten million steps in a built program, as one period, as bills, as single steps, and as
// provisional steps with a grain.

import denton { Period }

const steps = 10_000_000

// The totals are exactly 1,000 times the indicator, so the answer is known at every step.
fn reading_at(step: Int) -> Int { 50 + step * 7919 % 101 }

fn check(length: Int) {
  indicator = List.filled_by(steps, step => F64(reading_at(step)) / 10.0)
  expected = List.filled_by(steps, step => 100 * reading_at(step))
  periods = List.filled_by((steps - 1) / length, at => {
    Period { length, total: expected[at * length..(at + 1) * length].sum() }
  })

  unfinished = steps - periods.size * length
  started = Clock.monotonic()
  series = denton.spread(periods, indicator, frozen: expected[..1000], unfinished: unfinished)
  Console.print("periods of {length}: {Clock.monotonic() - started}")
  if series.values != expected { panic("the series is wrong for periods of {length}") }
}

fn check_grain() {
  indicator = List.filled_by(steps, step => F64(reading_at(step)) / 10.0)
  periods = [Period { length: 1, total: reading_at(0) }]
  started = Clock.monotonic()
  series = denton.spread(periods, indicator, unfinished: steps - 1, grain: 10)
  Console.print("a grain of 10: {Clock.monotonic() - started}")
  for step in 1..steps {
    if series.values[step] != (reading_at(step) + 5) / 10 * 10 { panic("step {step} is wrong") }
  }
}

fn main() {
  for length in [steps - 1, 30, 1] { check(length) }
  check_grain()
}
