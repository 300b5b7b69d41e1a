// Gives the steps after a guide period its overall ratio to the indicator, or its overall
// difference. Each function replaces that part of a path.
//
// That's for a last period that's partly frozen. Its open steps have to make up for whatever the
// frozen ones missed, so the latest ratio overshoots, and publishing it would start a swing.

import ./bounds { FloatBounds }
import ./decimals
import ./estimates { Estimate, noise }
import ./overall
import ./paths { FloatPath }
import ./timeline { PlacedPeriod }

pub fn keep_share(edit path: FloatPath, guide: PlacedPeriod) {
  claim path.values.size == (old path).values.size

  value = overall.share(guide)
  for step in guide.end..path.values.size {
    path.set(step, Estimate { value, error: noise * value.abs() })
  }
}

pub fn keep_ratio(edit path: FloatPath, guide: PlacedPeriod, indicator: [F64]) {
  proved require guide.end <= indicator.size == path.values.size
  claim path.values.size == indicator.size

  ratio = overall.ratio(guide, indicator)
  for step in guide.end..indicator.size {
    value = ratio.times(indicator[step])
    path.set(step, Estimate { value, error: overall.rounding_error * value.abs() })
  }
}

pub fn keep_difference(edit path: FloatPath, guide: PlacedPeriod, indicator: [F64]) {
  proved require guide.end <= indicator.size == path.values.size
  claim path.values.size == indicator.size

  // The difference may be huge and cancel a reading. So the smallest value is worked out in full,
  // and the others are measured from it.
  difference = overall.additive_value(guide, indicator, 0.0).value
  level = indicator[guide.end..].min_by(reading => (reading + difference).abs()) else return
  base = overall.additive_value(guide, indicator, level)
  for step in guide.end..indicator.size {
    movement = decimals.difference(indicator[step], level)
    path.set(step, Estimate {
      value: base.value + movement.value,
      error: base.error + movement.error + noise * (base.value.abs() + movement.value.abs()),
    })
  }
}

// Cuts each value from `start` on to the bound that it passes, if any.
pub fn cut(take path: FloatPath, start: Size, bounds: FloatBounds) -> FloatPath {
  claim result.values.size == path.values.size

  for step in start..path.values.size {
    value = path.values[step]
    if value < bounds.floor or value > bounds.ceiling {
      path.values[step] = if value < bounds.floor { bounds.floor } else { bounds.ceiling }
      path.errors[step] = 0.0
    }
  }

  path
}
