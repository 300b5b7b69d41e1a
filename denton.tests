import ./model { Constraint }

fn periods_of(pairs: [(Int, Int)]) -> List<Period> {
  pairs.map(((length, total)) => Period { length, total })
}

test "a steady rate stays level over periods of uneven length" {
  expect spread(periods_of([(3, 30), (1, 10), (5, 50)])).values == [10; 9]
}

test "a rise runs through the boundary, with no jump" {
  expect spread(periods_of([(2, 0), (2, 12)])).values == [-1, 1, 5, 7]
  expect spread(periods_of([(4, 400), (4, 840)])).values == [75, 85, 105, 135, 175, 205, 225, 235]
}

test "no periods give an empty series" { expect spread([]).values.is_empty() }

test "a period with no steps is refused" {
  expect spread(periods_of([(2, 5), (each(0, -1, Int.min_value()), 0)])) fails :empty_period(1)
}

test "lengths that no list could hold are refused" {
  expect spread(periods_of([(2, 5), (Int.max_value(), 0)])) fails :too_many_steps
}

test "the largest totals are met exactly" {
  total = each(Int.min_value(), Int.max_value())
  expect spread(periods_of([(1, total)])).values == [total]
  expect rounding.wide_sum(spread(periods_of([(7, total)])).values) == total
}

test "totals that are a multiple of the indicator give that multiple at every step" {
  series = spread(periods_of([(3, 80), (2, 110)]), [1.0, 5.0, 2.0, 8.0, 3.0])
  expect series.values == [10, 50, 20, 80, 30] and series.method == :proportional
}

test "additive adjustment keeps the indicator's rises and falls" {
  series = spread(periods_of([(3, 308), (2, 211)]), [1.0, 5.0, 2.0, 8.0, 3.0], :additive)
  expect series.values == [101, 105, 102, 108, 103] and series.method == :additive
}

// The quarterly series and yearly totals are those of Denton's 1971 paper.
test "Denton's own example agrees with the model" {
  totals = [500, 400, 300, 400, 500]
  indicator = List.filled(5, [50.0, 100.0, 150.0, 100.0]).flat_map(year => copy year[..])
  years = List.filled_by(5, at => Constraint { start: 4 * at, end: 4 * at + 4, total: totals[at] })
  expected = model.best_path(years, indicator, [0.0; 20])
  for at, value in spread(totals.map(total => Period { length: 4, total }), indicator).values {
    expect F64(value).is_near(expected[at], 1.0)
  }
}

test "an indicator that isn't positive throughout falls back, and says where" {
  periods = periods_of([(3, 300), (2, 250)])
  indicator = [4.0, 5.0, each(0.0, -0.0, -3.0), 8.0, -1.0]
  series = spread(periods, indicator)
  expect series.method == :additive_fallback(2)
  expect series.values == spread(periods, indicator, adjustment: :additive).values
  expect "{series.method}" == "additive fallback, as the indicator isn't positive at step 2"
}

test "with no indicator, neither adjustment is reported" {
  expect spread(periods_of([(2, 4)]), adjustment: each(Adjustment.all)).method == :no_indicator
}

test "an indicator of the wrong size is refused" {
  size = each(0, 2, 4)
  expect spread(periods_of([(3, 30)]), List.filled(size, 1.0)) fails :indicator_size(3, size)
}

test "an indicator with a gap is refused" {
  gap = each(F64.nan(), F64.infinity(), -F64.infinity())
  expect spread(periods_of([(3, 30)]), [1.0, gap, 1.0]) fails :indicator_not_finite(1)
}

test "a series that doesn't fit in Ints is refused" {
  expect spread(periods_of([(2, 0)]), [each(1e30, 1e308), -1e308]) fails :out_of_range
}
