// A huge or tiny reading mustn't disturb the periods that it has little or no bearing on.

import denton { Adjustment, Period }
import random
import ./cases { Case, drawn_case }
import ./reference

// Each period is judged by its own size, so a huge value elsewhere excuses nothing.
test "each period is as accurate as its own values allow, wherever a huge reading is" (seed: Int) {
  adjustment = each(Adjustment.all)
  var rng = random.new(seed)
  periods = List.filled_by(rng.between(1, 8), _ => {
    Period { length: rng.between(1, 5), total: rng.between(-1000, 1000) }
  })

  unfinished = rng.below(3)
  size = periods.sum(period => period.length) + unfinished
  for stray in 0..size {
    var readings = List.filled_by(size, _ => 1.0 + 99.0 * rng.float())
    readings[stray] *= if adjustment is :additive { 1e16 } else { 1e10 }
    expected = reference.exact_path(periods, readings, adjustment, []).floats()
    values = denton.spread(periods, readings, adjustment, [], unfinished).values
    for period in reference.totals_of(periods) {
      tolerance = 1.0 + 1e-9 * expected[period.start..period.end].sum(value => value.abs())
      for step in period.start..period.end {
        expect F64(values[step]).is_near(expected[step], tolerance)
      }
    }
  }
}

test "the readings in the unfinished period change no firm value" (seed: Int) {
  adjustment = each(Adjustment.all)
  var rng = random.new(seed)
  periods = List.filled_by(rng.between(1, 4), _ => {
    Period { length: rng.between(1, 31), total: rng.between(-100, 100) }
  })

  readings = List.filled_by(periods.sum(period => period.length), _ => F64(rng.between(100, 199)))
  later = List.filled_by(rng.between(1, 3), _ => (1.0 + rng.float()).ldexp(rng.between(-20, 59)))
  expect denton.spread(periods, readings + later, adjustment, [], later.size).firm_values()
    == denton.spread(periods, readings, adjustment).values
}

test "between two bounds, an extreme provisional reading changes no firm value" (seed: Int) {
  var rng = random.new(seed)
  drawn = drawn_case(edit rng, 31, 100)
  if drawn.frozen.size > drawn.readings.size - drawn.unfinished() { return }
  readings =
    drawn.readings[..drawn.readings.size - drawn.unfinished()].map(reading => reading + 1.0)
  short = Case {
    ..drawn,
    readings,
    floor: drawn.floor else -1000,
    ceiling: drawn.ceiling else 1000,
  }

  later = [each(5e-324, 0.5, 1e17, 1e300)]
  expect Case { ..short, readings: readings + later }.spread().firm_values()
    == short.spread().values
}

// The huge step gets a whole number, which is a bound or 0, so it doesn't affect rounding either.
test "between two bounds, the other steps are as they'd be without a huge provisional one" (
  seed: Int,
) {
  var rng = random.new(seed)
  drawn = drawn_case(edit rng, 5, each(100, 1_000_000))
  scale = rng.choice([1.0, 0.001, 1e-300]) else never
  usual = Case {
    ..drawn,
    readings: (drawn.readings + [2.0, 5.0]).map(reading => (reading + 1.0) * scale),
    floor: drawn.floor else -10_000_000,
    ceiling: drawn.ceiling else 10_000_000,
  }

  expected = usual.spread()
  step = rng.between(expected.firm_values().size, usual.readings.size)
  for huge in [1e20, 1e150, 1e300, F64.max_value()] {
    readings = List.filled_by(usual.readings.size + 1, at => {
      if at == step {
        huge
      } else {
        usual.readings[if at < step { at } else { at - 1 }]
      }
    })

    var values = Case { ..usual, readings }.spread().values
    expect usual.allows(values.remove(step))
    expect values == expected.values
  }
}

data OldStep { reading: F64, published: i32 }

test "the readings before the guide period change nothing that follows" (
  history: List<OldStep>,
  seed: Int,
) {
  adjustment = each(Adjustment.all)

  // The others are refused, or cause a fallback.
  older = history.filter(step => {
    step.reading.is_finite() and (adjustment is :additive or step.reading > 0.0)
  })

  var rng = random.new(seed)
  last = rng.between(-100, 100)
  periods = [Period { length: 1, total: last }] + List.filled_by(rng.below(3), _ => {
    Period { length: rng.between(1, 31), total: rng.between(-1000, 1000) }
  })

  size = periods.sum(period => period.length) + 3
  readings = List.filled_by(size, _ => F64(rng.between(1, 99)))
  with_history = denton.spread(
    older.map(step => Period { length: 1, total: step.published }) + periods,
    older.map(step => step.reading) + readings,
    adjustment,
    older.map(step => Int(step.published)) + [last],
    3,
  )

  expect with_history.values[older.size..]
    == denton.spread(periods, readings, adjustment, [last], 3).values
}
