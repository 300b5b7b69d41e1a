// Decides what each provisional step gets, before it's rounded. Each public function takes the firm
// path for one method, and returns the whole path.
//
// Provisional steps keep the latest value, ratio or difference. After a last period that's partly
// frozen, they keep its overall one instead. Either way, they're then cut to the bounds.

import ./bounds { FloatBounds }
import ./decimals
import ./estimates { Estimate, noise }
import ./overall
import ./paths { FirmPath, FloatPath }
import ./scaling { Ratio }
import ./smoothing { LatestDifference, LatestRatio }
import ./timeline { History, PlacedPeriod }

pub fn keep_share(
  take firm: FirmPath<Estimate>,
  history: History,
  bounds: FloatBounds,
) -> FloatPath {
  claim result.values.size == firm.path.values.size

  kept = if partly_frozen_last(history, firm.end, firm.path.values.size) is some(period) {
    Estimate.with_noise(overall.share(period))
  } else {
    firm.latest
  }

  fill(take firm.path, firm.end, bounds, _ => kept)
}

pub fn keep_ratio(
  take firm: FirmPath<LatestRatio>,
  history: History,
  indicator: [F64],
  bounds: FloatBounds,
) -> FloatPath {
  proved require firm.path.values.size == indicator.size
  claim result.values.size == indicator.size

  FirmPath { path, end, latest } = take firm
  if partly_frozen_last(history, end, indicator.size) is some(period) {
    ratio = overall.ratio(period, indicator)
    return fill(path, end, bounds, step => {
      value = ratio.times(indicator[step])
      Estimate { value, error: overall.rounding_error * value.abs() }
    })
  }

  fill(path, end, bounds, step => Estimate {
    value: Ratio { value: latest.ratio.value, scale: latest.scale }.times(indicator[step]),
    error: Ratio { value: latest.ratio.error, scale: latest.scale }.times(indicator[step]),
  })
}

pub fn keep_difference(
  take firm: FirmPath<LatestDifference>,
  history: History,
  indicator: [F64],
  bounds: FloatBounds,
) -> FloatPath {
  proved require firm.path.values.size == indicator.size
  claim result.values.size == indicator.size

  FirmPath { path, end, latest } = take firm
  if partly_frozen_last(history, end, indicator.size) is some(period) {
    // The difference may be huge and cancel a reading. So the smallest value is worked out in full,
    // and the others are measured from it.
    difference = overall.additive_value(period, indicator, 0.0).value
    level = indicator[period.end..].min_by(reading => (reading + difference).abs()) else never
    base = overall.additive_value(period, indicator, level)
    return fill(path, end, bounds, step => {
      movement = decimals.difference(indicator[step], level)
      from_floats = noise * (base.value.abs() + movement.value.abs())
      from_readings = base.error + movement.error
      Estimate { value: base.value + movement.value, error: from_floats + from_readings }
    })
  }

  fill(path, end, bounds, step => {
    movement = decimals.difference(indicator[step], latest.level)
    from_floats = latest.at_level.error + noise * movement.value.abs()
    from_readings = latest.reading_error + movement.error
    Estimate { value: latest.at_level.value + movement.value, error: from_floats + from_readings }
  })
}

// Returns the last period, if it's frozen in part but not whole, and provisional steps follow it.
// Its open steps have to make up for whatever the frozen ones missed, so the latest ratio
// overshoots, and publishing that would start a swing.
fn partly_frozen_last(history: History, firm_end: Size, size: Size) -> PlacedPeriod? {
  guide = try history.guide
  is_last = guide.end == firm_end
  if is_last and history.frozen.size < guide.end < size { guide } else { none }
}

// Sets each step from `first` on. A value that would pass a bound is cut to it.
fn fill(
  take path: FloatPath,
  first: Size,
  bounds: FloatBounds,
  estimate_at: fn(Size) -> Estimate,
) -> FloatPath {
  claim result.values.size == path.values.size

  for step in first..path.values.size { path.set(step, cut(estimate_at(step), bounds)) }
  path
}

fn cut(estimate: Estimate, bounds: FloatBounds) -> Estimate {
  if estimate.value < bounds.floor { return Estimate { value: bounds.floor, error: 0.0 } }
  if estimate.value > bounds.ceiling { return Estimate { value: bounds.ceiling, error: 0.0 } }
  estimate
}
