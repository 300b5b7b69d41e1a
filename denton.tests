import ./model { Constraint }
import ./tests/helpers { periods_of }

test "a steady rate stays level over periods of uneven length" {
  expect spread(periods_of([(3, 30), (1, 10), (5, 50)])).values == [10; 9]
}

test "a rise runs through the boundary, with no jump" {
  expect spread(periods_of([(2, 0), (2, 12)])).values == [-1, 1, 5, 7]
  expect spread(periods_of([(4, 400), (4, 840)])).values == [75, 85, 105, 135, 175, 205, 225, 235]
}

test "no periods give an empty series" { expect spread([]).values.is_empty() }

test "a period with no steps is refused" {
  expect spread(periods_of([(2, 5), (each(0, -1, Int.min_value()), 0)])) fails :empty_period(1)
}

test "the first of several empty periods is the one that's named" {
  expect spread(periods_of([(2, 5), (0, 0), (3, 1), (-1, 0), (4, 2)])) fails :empty_period(1)
}

test "lengths that no list could hold are refused" {
  expect spread(periods_of([(2, 5), (each(1 << 48, Int.max_value()), 0)])) fails :too_many_steps
}

test "the largest totals are met exactly" {
  total = each(Int.min_value(), Int.max_value())
  expect spread(periods_of([(1, total)])).values == [total]
  expect rounding.wide_sum(spread(periods_of([(7, total)])).values) == total
}

test "totals that are a multiple of the indicator give that multiple at every step" {
  series = spread(periods_of([(3, 80), (2, 110)]), [1.0, 5.0, 2.0, 8.0, 3.0])
  expect series.values == [10, 50, 20, 80, 30] and series.method == :proportional
}

test "additive adjustment keeps the indicator's rises and falls" {
  series = spread(periods_of([(3, 308), (2, 211)]), [1.0, 5.0, 2.0, 8.0, 3.0], :additive)
  expect series.values == [101, 105, 102, 108, 103] and series.method == :additive
}

test "a huge additive reading in the unfinished period leaves the finished ones their shape" {
  indicator = [1.0, 5.0, 2.0, 8.0, 3.0, 1e17]
  series = spread(periods_of([(3, 308), (2, 211)]), indicator, :additive, unfinished: 1)
  expect series.firm_values() == [101, 105, 102, 108, 103]
}

test "a huge additive reading doesn't flatten the small ones in its own period" {
  values = spread(periods_of([(3, 1 << 60)]), [1.0, 5.0, F64(1 << 60)], :additive).values
  expect values[1] - values[0] == 4
}

// The quarterly series and yearly totals are those of Denton's 1971 paper.
test "Denton's own example agrees with the model" {
  totals = [500, 400, 300, 400, 500]
  indicator = List.filled(5, [50.0, 100.0, 150.0, 100.0]).flat_map(year => copy year[..])
  years = List.filled_by(5, at => Constraint { start: 4 * at, end: 4 * at + 4, total: totals[at] })
  expected = model.best_path(years, indicator, [0.0; 20])
  for at, value in spread(totals.map(total => Period { length: 4, total }), indicator).values {
    expect F64(value).is_near(expected[at], 1.0)
  }
}

test "an indicator that isn't positive throughout falls back, and says where" {
  periods = periods_of([(3, 300), (2, 250)])
  indicator = [4.0, 5.0, each(0.0, -0.0, -3.0), 8.0, -1.0]
  series = spread(periods, indicator)
  expect series.method == :additive_fallback(2)
  expect series.values == spread(periods, indicator, adjustment: :additive).values
  expect "{series.method}" == "additive fallback, as the indicator isn't positive at step 2"
}

test "with no indicator, neither adjustment is reported" {
  expect spread(periods_of([(2, 4)]), adjustment: each(Adjustment.all)).method == :no_indicator
}

test "each method prints as what was done" {
  expect "{Method.no_indicator}" == "smoothed with no indicator"
  expect "{Method.proportional}" == "proportional adjustment"
  expect "{Method.additive}" == "additive adjustment"
}

test "an empty series may have an empty indicator" {
  expect spread([], List<F64>(), each(Adjustment.all)).values.is_empty()
}

test "an indicator of the wrong size is refused" {
  size = each(0, 2, 4)
  expect spread(periods_of([(3, 30)]), List.filled(size, 1.0)) fails :indicator_size(3, size)
}

test "an indicator with a gap is refused" {
  gap = each(F64.nan(), F64.infinity(), -F64.infinity())
  expect spread(periods_of([(3, 30)]), [1.0, gap, 1.0]) fails :indicator_not_finite(1)
}

test "the first of several gaps is the one that's named" {
  indicator = [1.0, F64.infinity(), 1.0, F64.nan(), 1.0]
  expect spread(periods_of([(5, 30)]), indicator) fails :indicator_not_finite(1)
}

test "a series that doesn't fit in Ints is refused" {
  expect spread(periods_of([(2, 0)]), [each(1e30, 1e308), -1e308]) fails :out_of_range
}

test "a new total revises history, unless it's frozen" {
  published = spread(periods_of([(4, 400)])).values
  periods = periods_of([(4, 400), (3, 440)])
  expect published == [100; 4] and spread(periods).values[..4] != published
  expect spread(periods, frozen: published).values == [100, 100, 100, 100, 130, 150, 160]
}

test "a period that's partly frozen shares out the rest of its total" {
  expect spread(periods_of([(5, 547)]), frozen: [7, 100]).values == [7, 100, 130, 150, 160]
  expect spread(periods_of([(2, 100)]), frozen: [120]).values == [120, -20]
}

test "the series carries on from the last frozen value's ratio to the indicator" {
  series = spread(periods_of([(2, 29), (2, 80)]), [1.0, 2.0, 3.0, 5.0], frozen: [9, 20])
  expect series.values == [9, 20, 30, 50]
}

test "an extreme reading in older history doesn't get the series refused" {
  indicator = [each(2.3e-308, 1e308), 5e-9, 5e-9, 10e-9, 15e-9]
  series =
    spread(periods_of([(2, 10_000_000_005), (3, 30)]), indicator, frozen: [10_000_000_000, 5])
  expect series.values[1..] == [5, 5, 10, 15]
}

test "the indicator has to be positive in frozen history too" {
  series = spread(periods_of([(1, 5), (2, 80)]), [0.0, 3.0, 5.0], frozen: [5])
  expect series.method == :additive_fallback(0)
}

test "the first total that frozen values contradict is refused" {
  periods = periods_of([(1, 4), (2, 10), (1, 99), (3, 30)])
  expect spread(periods, frozen: [4, 5, 6]) fails :contradicted(1, 10, 11)
  expect spread(periods, frozen: [4, 5, 4, 0, 1]) fails :contradicted(1, 10, 9)
  expect "{Refusal.contradicted(1, 10, 9)}"
    == "period 1 has a total of 10, but its frozen values add up to 9"
}

test "malformed input is reported before a contradiction that comes earlier" {
  expect spread(periods_of([(1, 4), (0, 0)]), frozen: [5]) fails :empty_period(1)
  periods = periods_of([(1, 4), (1, 6)])
  expect spread(periods, [1.0, F64.nan()], frozen: [5]) fails :indicator_not_finite(1)
  expect spread(periods, frozen: [5, 6, 7]) fails :too_many_frozen(2, 3)
}

test "several faults are reported in turn, as each is mended" {
  empty = periods_of([(0, 5)])
  periods = periods_of([(2, 5)])
  nan = F64.nan()
  frozen = [1, 1, 1]
  expect spread(empty, [nan], :proportional, frozen, -1, 1, 0) fails :empty_period(0)
  expect spread(periods, [nan], :proportional, frozen, -1, 1, 0) fails :negative_unfinished
  expect spread(periods, [nan], :proportional, frozen, 0, 1, 0) fails :indicator_size(2, 1)
  expect spread(periods, [nan, 1.0], :proportional, frozen, 0, 1, 0) fails :indicator_not_finite(0)
  expect spread(periods, [1.0, 1.0], :proportional, frozen, 0, 1, 0) fails :too_many_frozen(2, 3)
  expect spread(periods, [1.0, 1.0], :proportional, [], 0, 1, 0) fails :floor_above_ceiling(1, 0)
}

test "frozen values may add up to more than an Int holds" {
  most = Int.max_value()
  expect spread(periods_of([(2, -2)]), frozen: [most, most]) fails :contradicted(
    0,
    -2,
    2 * i128(most),
  )
  expect spread(periods_of([(3, most)]), frozen: [most, most]).values == [most, most, -most]
  expect spread(periods_of([(3, -2)]), frozen: [most, most]) fails :out_of_range
}

test "more frozen values than steps are refused" {
  expect spread(periods_of([(2, 2)]), frozen: [1, 1, 1]) fails :too_many_frozen(2, 3)
}

test "the unfinished period is provisional, and keeps the latest ratio" {
  series = spread(periods_of([(3, 60)]), [1.0, 2.0, 3.0, 7.0, 4.0], frozen: [10], unfinished: 2)
  expect series.values == [10, 20, 30, 70, 40]
  expect series.statuses == [:frozen, :benchmarked, :benchmarked, :provisional, :provisional]
  expect series.firm_values() == [10, 20, 30]
}

test "with no indicator, the unfinished period stays at the latest level" {
  expect spread(periods_of([(2, 0), (2, 12)]), unfinished: 2).values == [-1, 1, 5, 7, 7, 7]
}

// README.md warns of both.
test "provisional values are negative after a sharp fall, and inflated after tiny readings" {
  fall = periods_of([(30, 3000), (30, 300)])
  expect spread(fall, unfinished: 3).values[60..] == [-12, -13, -12]
  expect spread(fall, unfinished: 3, floor: 0).values[60..] == [0, 0, 0]
  readings = List.filled(31, 0.01) + [2.0, 10.0]
  expect spread(fall[1..], readings, unfinished: 3).values[30..] == [10, 2000, 10_000]
}

test "a rate below a half isn't rounded away in the unfinished period" {
  expect spread(periods_of([(10, 3)]), unfinished: 20).values[10..].sum() == 6
}

test "a zero in the unfinished period's indicator causes a fallback" {
  series = spread(periods_of([(2, 25)]), [2.0, 3.0, 0.0], unfinished: 1)
  expect series.values == [12, 13, 10] and series.method == :additive_fallback(2)
}

test "frozen values may reach into the unfinished period" {
  series = spread(periods_of([(1, 5)]), frozen: [5, 8], unfinished: 3)
  expect series.values == [5, 8, 8, 8]
  expect series.statuses == [:frozen, :frozen, :provisional, :provisional]
}

test "an unfinished period needs something to set its level" {
  expect spread([], [1.0, 2.0], unfinished: 2) fails :no_level
  expect spread([], [1.0, 2.0], frozen: [6], unfinished: 2).values == [6, 12]
}

test "an impossible number of unfinished steps is refused" {
  expect spread(periods_of([(2, 5)]), unfinished: -1) fails :negative_unfinished
  expect spread(periods_of([(2, 5)]), unfinished: Int.max_value()) fails :too_many_steps
}

test "a provisional value that doesn't fit in an Int is refused" {
  expect spread(periods_of([(1, 5)]), [1.0, 1e19], unfinished: 1) fails :out_of_range
}

fn sentence_for(refusal: Refusal) -> Text { "{refusal}" }

test sentence_for {
  :empty_period(3)             => "period 3 has to have at least one step"
  :negative_unfinished         => "the unfinished period can't have a negative number of steps"
  :too_many_steps              => "the series has more steps than a list can hold"
  :no_level                    => "an unfinished period needs a total or a frozen value before it"
  :indicator_size(7, 5)        => "the indicator's size is 5, but should be 7"
  :indicator_not_finite(4)     => "the indicator isn't a finite number at step 4"
  :too_many_frozen(2, 3)       => "3 values are frozen, but the series' size is 2"
  :out_of_range                => "the series needs a number that's too large to represent"
  :below_floor(0, 100, 120)    => "period 0 has a total of 100, but the floor makes it at least 120"
  :above_ceiling(1, 31, 30)    => "period 1 has a total of 31, but the ceiling makes it at most 30"
  :floor_above_ceiling(11, 10) => "the floor of 11 is above the ceiling of 10"
}
