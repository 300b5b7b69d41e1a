// Spreads long series that bounds hold back in a built program: a million steps in months, ten
// years of hours, and two very long periods.

import denton { Adjustment, Period }
import math { tau }

// Demand follows the seasons, and is nothing for almost half of the year.
fn demand_at(step: Int, year: Int) -> F64 {
  season = (tau * F64(step) / F64(year)).cos()
  max(1000.0 * (season + 0.15), 0.0) * (0.8 + 0.4 * F64(step * 7919 % 101) / 100.0)
}

fn check(steps: Int, length: Int, year: Int, adjustment: Adjustment?, ceiling: Int?) {
  demand = List.filled_by(steps, step => demand_at(step, year))
  periods = demand.chunks(length).map(own => {
    total = own.sum().to_int() else panic("the demand is too large")
    Period { length: own.size, total: min(total, own.size * (ceiling else total)) }
  })

  // The indicator has a daily cycle and some noise, and knows nothing of the seasons.
  readings = List.filled_by(steps, step => {
    160.0 + 100.0 * (tau * F64(step) / 24.0).sin() + F64(step * 7919 % 101) / 2.0
  })

  indicator = if adjustment is none { none } else { some(readings[..]) }
  started = Clock.monotonic()
  series = denton.spread(periods, indicator, adjustment else :additive, floor: 0, ceiling: ceiling)
  time = Clock.monotonic() - started
  held = series.values.count(value => value == 0 or value == ceiling)
  Console.print("{steps} steps by {length}, {series.method}: {100 * held / steps}% held, {time}")

  if series.values.any(value => not (0 <= value <= (ceiling else value))) { panic("out of bounds") }
  for at, period in periods {
    own = series.values[at * length..at * length + period.length]
    if own.sum() != period.total { panic("period {at} misses its total") }
  }

  // With no indicator, a best path has no jumps. Cutting and patching would leave some.
  if adjustment is none {
    for step in 1..steps {
      if (series.values[step] - series.values[step - 1]).abs() > 2 + 3000 / length {
        panic("there's a jump at step {step}")
      }
    }
  }

  // Each takes about a second, so this leaves room for a slow and busy machine.
  if time > 60s { panic("that's too slow") }
}

fn main() {
  for adjustment in [none, some(Adjustment.proportional), some(Adjustment.additive)] {
    for ceiling in [none, some(1000)] {
      check(1_000_000, 30, 365, adjustment, ceiling)
      check(87_600, 8760, 30_000, adjustment, ceiling)
    }

    check(200_000, 100_000, 340_000, adjustment, 1000)
  }
}
