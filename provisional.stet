// Decides what each provisional step gets, before it's rounded. Each public function takes the firm
// path for one method, and returns the whole path.
//
// Provisional steps keep the latest value, ratio or difference. After a last period that's partly
// frozen, they keep its overall one instead. Either way, they're then cut to the bounds.

import ./bounds { FloatBounds }
import ./decimals
import ./estimates { Estimate, noise }
import ./overall
import ./paths { FirmPath, FloatPath }
import ./scaling { Ratio }
import ./smoothing { LatestDifference, LatestRatio }
import ./timeline { History, PlacedPeriod }

pub fn keep_share(
  take firm: FirmPath<Estimate>,
  history: History,
  size: Size,
  bounds: FloatBounds,
) -> FloatPath {
  proved require firm.path.values.size <= size
  claim result.values.size == size

  kept = if partly_frozen_last(history, firm.path, size) is some(period) {
    Estimate.with_noise(overall.share(period))
  } else {
    firm.latest
  }

  extend(take firm.path, size, bounds, _ => kept)
}

pub fn keep_ratio(
  take firm: FirmPath<LatestRatio>,
  history: History,
  indicator: [F64],
  bounds: FloatBounds,
) -> FloatPath {
  proved require firm.path.values.size <= indicator.size
  claim result.values.size == indicator.size

  FirmPath { path, latest } = take firm
  if partly_frozen_last(history, path, indicator.size) is some(period) {
    ratio = overall.ratio(period, indicator)
    return extend(path, indicator.size, bounds, step => {
      value = ratio.times(indicator[step])
      Estimate { value, error: overall.rounding_error * value.abs() }
    })
  }

  extend(path, indicator.size, bounds, step => Estimate {
    value: Ratio { value: latest.ratio.value, scale: latest.scale }.times(indicator[step]),
    error: Ratio { value: latest.ratio.error, scale: latest.scale }.times(indicator[step]),
  })
}

pub fn keep_difference(
  take firm: FirmPath<LatestDifference>,
  history: History,
  indicator: [F64],
  bounds: FloatBounds,
) -> FloatPath {
  proved require firm.path.values.size <= indicator.size
  claim result.values.size == indicator.size

  FirmPath { path, latest } = take firm
  if partly_frozen_last(history, path, indicator.size) is some(period) {
    // The difference may be huge and cancel a reading. So the smallest value is worked out in full,
    // and the others are measured from it.
    difference = overall.additive_value(period, indicator, 0.0).value
    level = indicator[period.end..].min_by(reading => (reading + difference).abs()) else never
    base = overall.additive_value(period, indicator, level)
    return extend(path, indicator.size, bounds, step => {
      movement = decimals.difference(indicator[step], level)
      from_floats = noise * (base.value.abs() + movement.value.abs())
      from_readings = base.error + movement.error
      Estimate { value: base.value + movement.value, error: from_floats + from_readings }
    })
  }

  extend(path, indicator.size, bounds, step => {
    movement = decimals.difference(indicator[step], latest.level)
    from_floats = latest.at_level.error + noise * movement.value.abs()
    from_readings = latest.reading_error + movement.error
    Estimate { value: latest.at_level.value + movement.value, error: from_floats + from_readings }
  })
}

// Returns the last period, if it's frozen in part but not whole, and provisional steps follow it.
// Its open steps have to make up for whatever the frozen ones missed, so the latest ratio
// overshoots, and publishing that would start a swing.
fn partly_frozen_last(history: History, firm: FloatPath, size: Size) -> PlacedPeriod? {
  guide = try history.guide
  is_last = guide.end == firm.values.size
  if is_last and history.frozen.size < guide.end < size { guide } else { none }
}

// Adds steps until there are `size`. A value that would pass a bound is cut to it.
fn extend(
  take path: FloatPath,
  size: Size,
  bounds: FloatBounds,
  estimate_at: fn(Size) -> Estimate,
) -> FloatPath {
  proved require path.values.size <= size
  claim result.values.size == size

  var values = take path.values, errors = take path.errors
  first = values.size
  values.grow_to(size, 0.0)
  errors.grow_to(size, 0.0)
  for step in first..size {
    Estimate { value, error } = estimate_at(step)
    if value < bounds.floor {
      values[step] = bounds.floor
    } else if value > bounds.ceiling {
      values[step] = bounds.ceiling
    } else {
      values[step] = value
      errors[step] = error
    }
  }

  FloatPath { values, errors }
}
