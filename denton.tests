fn periods_of(pairs: [(Int, Int)]) -> List<Period> {
  pairs.map(((length, total)) => Period { length, total })
}

test "a steady rate stays level over periods of uneven length" {
  expect spread(periods_of([(3, 30), (1, 10), (5, 50)])).values == [10; 9]
}

test "a rise runs through the boundary, with no jump" {
  expect spread(periods_of([(2, 0), (2, 12)])).values == [-1, 1, 5, 7]
  expect spread(periods_of([(4, 400), (4, 840)])).values == [75, 85, 105, 135, 175, 205, 225, 235]
}

test "no periods give an empty series" { expect spread([]).values.is_empty() }

test "a period with no steps is refused" {
  expect spread(periods_of([(2, 5), (each(0, -1, Int.min_value()), 0)])) fails :empty_period(1)
}

test "lengths that no list could hold are refused" {
  expect spread(periods_of([(2, 5), (Int.max_value(), 0)])) fails :too_many_steps
}

test "the largest totals are met exactly" {
  total = each(Int.min_value(), Int.max_value())
  expect spread(periods_of([(1, total)])).values == [total]
  expect rounding.wide_sum(spread(periods_of([(7, total)])).values) == total
}
