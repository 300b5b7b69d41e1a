// Draws whole calls of `spread`, with all of its features at once, for other files' tests.

import denton { Adjustment, Period, Series }
import random
import ./reference

pub data Case {
  periods: List<Period>,
  readings: List<F64>,
  adjustment: Adjustment,
  frozen: List<Int>,
  floor: Int?,
  ceiling: Int?,
}

pub fn Case.unfinished(self) -> Int { @readings.size - @periods.sum(period => period.length) }

// Readings that are all zero stand for no indicator.
pub fn Case.spread(self, grain: Int = 1) -> Series {
  indicator = if @readings.all(reading => reading == 0.0) { none } else { some(@readings[..]) }
  denton.spread(@periods, indicator, @adjustment, @frozen, @unfinished(), @floor, @ceiling, grain)
}

pub fn Case.allows(self, value: Int) -> Bool {
  (@floor else value) <= value <= (@ceiling else value)
}

// The totals come from values that are inside the bounds, often just so, apart from the frozen
// ones.
pub fn drawn_case(edit rng: random.Rng, longest: Int, width: Int) -> Case {
  floor = rng.choice([0, 0, 2, -5]) else never
  lengths = List.filled_by(rng.between(1, 3), _ => rng.between(1, longest))
  size = lengths.sum() + rng.below(4)
  published = if rng.chance(0.5) { 0 } else { rng.below(size) }
  var values = List.filled_by(published, _ => floor + rng.between(-width, 2 * width))
  var periods = List<Period>(), start = 0
  for length in lengths {
    (least, most) = rng.choice([(0, 0), (0, 1), (0, width), (width - 1, width)]) else never
    while values.size < start + length { values.push(floor + rng.between(least, most)) }
    periods.push(Period { length, total: values[start..start + length].sum() })
    start += length
  }

  (lowest, highest) = rng.choice([(0, 0), (0, 6), (1, 3), (1, 30)]) else never
  sides = rng.below(3)
  Case {
    periods,
    readings: List.filled_by(size, _ => F64(rng.between(lowest, highest))),
    adjustment: rng.choice(Adjustment.all) else never,
    frozen: copy values[..published],
    floor: if sides == 1 { none } else { floor },
    ceiling: if sides == 2 { none } else { floor + width },
  }
}

// `parts` is how many of this case's units make one of the answer's.
pub fn Case.exact_values(self, parts: Int = 1) -> List<Int> {
  Case { periods, readings, adjustment, frozen, floor, ceiling } = self
  var path = reference.exact_path_within(periods, readings, adjustment, frozen, floor, ceiling)
  path.denominator = path.denominator.mul_int(parts)
  reference.rounded(path, periods)
}
