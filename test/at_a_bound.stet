// Times long periods whose totals are at or next to a bound, in a built program. Each has to take
// about as long as the same problem does with that bound taken off every step.

import denton { Period }
import random

// A problem with a bound at 0. Its indicator, if it has one, has the same reading at every step.
data Case {
  length: Int,
  totals: List<Int>,
  floor: Int? = none,
  ceiling: Int? = none,
  reading: F64? = none,
}

// Returns the values with `level` added to every step and to the bounds, and the time they took.
fn Case.raised_by(self, level: Int) -> (List<Int>, Duration) {
  periods = @totals.map(total => Period { length: @length, total: total + level * @length })
  floor = @floor.map(bound => bound + level)
  ceiling = @ceiling.map(bound => bound + level)
  readings = List.filled(@length * @totals.size, @reading else 0.0)
  indicator = if @reading is none { none } else { some(readings[..]) }
  started = Clock.monotonic()
  values = denton.spread(periods, indicator, floor: floor, ceiling: ceiling).values
  (values, Clock.monotonic() - started)
}

// A busy machine can slow any one run, so it gets a few tries.
fn Case.check_time(self, level: Int) {
  for _ in 0..3 {
    (at_zero, raised) = (@raised_by(0).1, @raised_by(level).1)
    Console.print("{@totals} by {@length}: {at_zero} at 0, and {raised} at {level}")
    if raised < at_zero * 2 + 200ms { return }
  }

  panic("that's too slow")
}

// A negative reading falls back to additive adjustment.
fn drawn_case(edit rng: random.Rng) -> Case {
  length = rng.between(15_000, 30_000)
  far = rng.choice([5, -5, 8669, -8669]) else never
  unit = far.sign()
  totals = [0, 0, unit, unit, 50 * unit, far * length / 3, far * length - unit, far * length]
  has_both = rng.chance(0.5)
  Case {
    length,
    totals: List.filled_by(rng.between(2, 4), _ => rng.choice(totals) else never),
    floor: if far > 0 or has_both { min(far, 0) } else { none },
    ceiling: if far < 0 or has_both { max(far, 0) } else { none },
    reading: if rng.chance(0.5) { none } else { rng.choice([0.7, -0.7]) },
  }
}

fn main() {
  var rng = random.new(1)
  for _ in 0..8 {
    for level in [3, -7, 12_002, 999_999, 1_000_000_007] { drawn_case(edit rng).check_time(level) }
  }

  idle = Case { length: 35_040, totals: [175_200, 0, 0], floor: 0 }
  if idle.raised_by(3).0 != idle.raised_by(0).0.map(value => value + 3) {
    panic("a floor of 3 gives another shape")
  }

  idle.check_time(3)
  Case { length: 105_120, totals: [525_600, 0, 0], floor: 0 }.check_time(3)
  Case { length: 100_000, totals: [-1, 0], floor: -8669, ceiling: 0 }.check_time(12_002)
}
