// On an exact tie, the unit goes to the later step, whichever side of it the floats fall.

import denton { Adjustment, Period }
import random
import ./reference

test "a tied unit goes to the later step, at any level" {
  expect denton.spread([Period { length: 6, total: 7 }]).values == [1, 1, 1, 2, 1, 1]
  level = each(0, 10, 100, 1_000_000_000_000)
  expect denton.spread([Period { length: 10, total: 10 * level + 3 }]).values
    == [0, 1, 0, 0, 0, 1, 0, 0, 1, 0].map(spare => level + spare)
}

test "a level period, and the unfinished one after it, are rounded as fractions would be" {
  level = each(0, 1, 10, 977, 1_000_000, 10_000_000_000)
  for length in [2, 3, 4, 6, 7, 10, 12, 28, 29, 30, 31, 90, 91, 92] {
    for spare in 0..length {
      total = level * length + spare
      sums = List.filled_by(length + 1, steps => (2 * steps * total + length - 1) / (2 * length))
      expected = List.filled_by(length, step => sums[step + 1] - sums[step])
      expect denton.spread([Period { length, total }], unfinished: length).values
        == expected + expected
    }
  }
}

// A tie comes every 1,000 steps, and the carry's own errors build up all the way.
test "ties are still seen at the end of a long period" {
  values = denton.spread([Period { length: 100_000, total: 100 }]).values
  expect values == List.filled_by(100_000, step => if step % 1000 == 500 { 1 } else { 0 })
}

test "a tie is seen between two large totals whose pulls cancel out" (large: i32) {
  side = Period { length: each(1..8), total: large }
  values = denton.spread([side, Period { length: 2, total: 1 }, side]).values
  expect values[side.length..side.length + 2] == [0, 1]
}

// Expects just the values that exact arithmetic gives.
fn expect_exact(periods: [Period], readings: [F64], adjustment: Adjustment, frozen: [Int] = []) {
  path = reference.exact_path(periods, readings, adjustment, frozen)
  unfinished = readings.size - periods.sum(period => period.length)
  expect denton.spread(periods, readings, adjustment, frozen, unfinished).values
    == reference.rounded(path, periods)
}

// Numbers this small give many ties, of both signs, and nothing that floats could mistake for one.
test "small series are rounded just as the exact model rounds them" (seed: Int) {
  var rng = random.new(seed)
  for _ in 0..20 {
    periods = List.filled_by(rng.between(1, 3), _ => {
      Period { length: rng.between(1, 6), total: rng.between(-12, 12) }
    })

    size = periods.sum(period => period.length) + rng.below(4)
    highest = rng.between(1, 3)
    readings = List.filled_by(size, _ => F64(rng.between(1, highest)))
    frozen = List.filled_by(rng.below(periods[0].length), _ => rng.between(-3, 3))
    for adjustment in Adjustment.all { expect_exact(periods, readings, adjustment, frozen) }
  }
}

// These values are often less than 1 from their steady values, and often exactly 1.
test "what follows published values, or ones near them, is just what the exact model gives" (
  seed: Int,
) {
  adjustment = each(Adjustment.all)
  var rng = random.new(seed)
  periods = List.filled_by(rng.between(1, 3), _ => {
    Period { length: rng.between(1, 5), total: rng.between(-12, 12) }
  })

  unfinished = rng.below(5)
  size = periods.sum(period => period.length) + unfinished
  lowest = rng.between(0, 1)
  highest = rng.between(1, 3)
  readings = List.filled_by(size, _ => F64(rng.between(lowest, highest)))
  values = denton.spread(periods, readings, adjustment, [], unfinished).values
  for last in 0..size {
    // A unit that's moved within a period contradicts no total.
    starts_period =
      reference.totals_of(periods).any(total => total.start == last or total.end == last)
    moved = if last == 0 or starts_period { 0 } else { rng.between(-1, 1) }
    var frozen = copy values[..last + 1]
    frozen[max(last - 1, 0)] -= moved
    frozen[last] += moved
    expect_exact(periods, readings, adjustment, frozen)
  }
}

// A series that reads the same backward has a tie at its center, if the total there is odd.
test "a tie is seen in a month or a quarter that follows an indicator" (seed: Int) {
  var rng = random.new(seed)
  days = each(30, 92)
  side = List.filled_by(rng.below(3), _ => {
    Period { length: days + rng.between(-2, 1), total: rng.below(10_000) }
  })

  middle = Period { length: days, total: 2 * rng.between(-500, 500) + 1 }
  half = List.filled_by(side.sum(period => period.length) + days / 2, _ => F64(rng.between(1, 99)))
  expect_exact(side + [middle] + side.reversed(), half + half.reversed(), each(Adjustment.all))
}

test "a huge total doesn't blur the rounding of a period that it has no effect on" {
  periods =
    [Period { length: 31, total: 1 << 60 }] + List.filled(80, Period { length: 31, total: 1 })
  expect denton.spread(periods).values.last_items(31) == denton.spread(periods[1..2]).values
}
