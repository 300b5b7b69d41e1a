// A huge or tiny reading mustn't disturb the periods that it has little or no bearing on.

import denton { Adjustment, Period }
import random
import ./reference

// Each period is judged by its own size, so a huge value elsewhere excuses nothing.
test "each period is as accurate as its own values allow, wherever a huge reading is" (seed: Int) {
  adjustment = each(Adjustment.all)
  var rng = random.new(seed)
  periods = List.filled_by(rng.between(1, 8), _ => {
    Period { length: rng.between(1, 5), total: rng.between(-1000, 1000) }
  })

  unfinished = rng.below(3)
  size = periods.sum(period => period.length) + unfinished
  for stray in 0..size {
    var readings = List.filled_by(size, _ => 1.0 + 99.0 * rng.float())
    readings[stray] *= if adjustment is :additive { 1e16 } else { 1e10 }
    expected = reference.exact_path(periods, readings, adjustment, []).floats()
    values = denton.spread(periods, readings, adjustment, [], unfinished).values
    for period in reference.totals_of(periods) {
      tolerance = 1.0 + 1e-9 * expected[period.start..period.end].sum(value => value.abs())
      for step in period.start..period.end {
        expect F64(values[step]).is_near(expected[step], tolerance)
      }
    }
  }
}

test "the readings in the unfinished period change no firm value" (seed: Int) {
  adjustment = each(Adjustment.all)
  var rng = random.new(seed)
  periods = List.filled_by(rng.between(1, 4), _ => {
    Period { length: rng.between(1, 31), total: rng.between(-100, 100) }
  })

  readings = List.filled_by(periods.sum(period => period.length), _ => F64(rng.between(100, 199)))
  later = List.filled_by(rng.between(1, 3), _ => (1.0 + rng.float()).ldexp(rng.between(-20, 59)))
  expect denton.spread(periods, readings + later, adjustment, [], later.size).firm_values()
    == denton.spread(periods, readings, adjustment).values
}

data OldStep { reading: F64, published: i32 }

test "the readings before the guide period change nothing that follows" (
  history: List<OldStep>,
  seed: Int,
) {
  adjustment = each(Adjustment.all)

  // The others are refused, or cause a fallback.
  older = history.filter(step => {
    step.reading.is_finite() and (adjustment is :additive or step.reading > 0.0)
  })

  var rng = random.new(seed)
  last = rng.between(-100, 100)
  periods = [Period { length: 1, total: last }] + List.filled_by(rng.below(3), _ => {
    Period { length: rng.between(1, 31), total: rng.between(-1000, 1000) }
  })

  size = periods.sum(period => period.length) + 3
  readings = List.filled_by(size, _ => F64(rng.between(1, 99)))
  with_history = denton.spread(
    older.map(step => Period { length: 1, total: step.published }) + periods,
    older.map(step => step.reading) + readings,
    adjustment,
    older.map(step => Int(step.published)) + [last],
    3,
  )

  expect with_history.values[older.size..]
    == denton.spread(periods, readings, adjustment, [last], 3).values
}

test "provisional steps keep a partly frozen period's overall ratio or difference, however extreme" (
  seed: Int,
) {
  var rng = random.new(seed)
  positive = [5e-324, 1e-300, 1.0, 3.0, 1e17, 2e17, F64.max_value() / 2.0, F64.max_value()]
  choices = each(
    copy positive[..],
    positive.flat_map(reading => List.filled_by(2, at => reading * F64(1 - 2 * at))),
  )
  adjustment = each(Adjustment.all)

  // Only the last frozen reading and the open one shape the firm values, and those are ordinary.
  frozen = List.filled(rng.between(1, 4), 0)
  periods = [Period { length: frozen.size + 1, total: rng.between(-1000, 1000) }]
  readings = frozen[1..].map(_ => rng.choice(choices) else never)
    + [1.0, 2.0]
    + List.filled_by(6, _ => rng.choice(choices) else never)
  limit = 1_000_000_000
  values = denton.spread(periods, readings, adjustment, frozen, 6, -limit, limit).values
  expected = reference.exact_path_within(periods, readings, adjustment, frozen, -limit, limit)
  for step, value in expected.floats() { expect (F64(values[step]) - value).abs() < 1.0 }
}
