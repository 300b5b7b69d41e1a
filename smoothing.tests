import random
import ./model { Constraint, ExactPath }
import ./paths { FloatPath, spans_of }
import ./provisional
import ./timeline { History }

// A drawn step's indicator is digit * 2^power. The step may also close a span, with that total.
data Step { digit: Digit, power: Power, closes: i16? }
type Digit = Int where 1 <= it <= 9
type Power = Int where 0 <= it <= 100

// The model's time grows quickly with the number of steps.
type Steps = List<Step> where it.size <= 12

fn constraints_of(steps: [Step]) -> List<Constraint> {
  var constraints = List<Constraint>(), start = 0
  for at, step in steps {
    total = step.closes else continue
    constraints.push(Constraint { start, end: at + 1, total })
    start = at + 1
  }

  constraints
}

// These three have no frozen values and no bounds, and go on past the spans.
fn whole_even(spans: [Span], size: Size) -> FloatPath {
  firm = even_path(none, spans, size, FloatBounds {})
  provisional.keep_share(firm, History { frozen: [], guide: none }, FloatBounds {})
}

fn whole_additive(spans: [Span], indicator: [F64]) -> FloatPath {
  firm = additive_path(none, spans, indicator, FloatBounds {})
  provisional.keep_difference(firm, History { frozen: [], guide: none }, indicator, FloatBounds {})
}

fn whole_proportional(spans: [Span], indicator: [F64]) -> FloatPath {
  firm = proportional_path(none, spans, indicator, FloatBounds {})
  provisional.keep_ratio(firm, History { frozen: [], guide: none }, indicator, FloatBounds {})
}

// Returns the path that's found by each method, with the model's.
pub fn by_each_method(constraints: [Constraint], indicator: [F64]) -> List<(FloatPath, ExactPath)> {
  spans = spans_of(constraints)
  ones = indicator.map(_ => 1.0)
  zeros = indicator.map(_ => 0.0)
  [
    (whole_even(spans, indicator.size), model.exact_path(constraints, ones, zeros)),
    (whole_additive(spans, indicator), model.exact_path(constraints, ones, indicator)),
    (whole_proportional(spans, indicator), model.exact_path(constraints, indicator, zeros)),
  ]
}

// The tolerance is relative to the largest of the expected values.
fn tolerance_for(expected: [F64]) -> F64 {
  1e-12 * (1.0 + (expected.map(value => value.abs()).max() else 0.0))
}

fn expect_close(found: FloatPath, expected: [F64]) {
  tolerance = tolerance_for(expected)
  expect found.values.size == expected.size
  for at, value in found.values { expect value.is_near(expected[at], tolerance) }
}

test "the even path is the model's" (steps: Steps) {
  constraints = constraints_of(steps)
  if constraints.is_empty() { return }
  expected = model.best_path(constraints, steps.map(_ => 1.0), steps.map(_ => 0.0))
  expect_close(whole_even(spans_of(constraints), steps.size), expected)
}

test "the additive path is the model's, whatever the indicator's level" (steps: Steps) {
  constraints = constraints_of(steps)
  if constraints.is_empty() { return }
  level = each(0.0, -1e15)
  indicator = steps.map(step => level + F64(step.digit * (step.power - 50)))
  expected = model.best_path(constraints, steps.map(_ => 1.0), indicator)
  expect_close(whole_additive(spans_of(constraints), indicator), expected)
}

fn expect_proportional(steps: [Step]) {
  constraints = constraints_of(steps)
  if constraints.is_empty() { return }
  indicator = steps.map(step => F64(step.digit).ldexp(step.power))
  expected = model.best_path(constraints, indicator, steps.map(_ => 0.0))
  found = whole_proportional(spans_of(constraints), indicator).values

  // A value is the sum of a pull from each total. Where huge pulls cancel out, floats still leave
  // an error in proportion to them. Elsewhere the usual tolerance applies.
  pulls = constraints.map(pulling => {
    alone =
      constraints.map(each => if each == pulling { each } else { Constraint { ..each, total: 0 } })
    model.exact_path(alone, indicator, steps.map(_ => 0.0)).floats()
  })

  expect found.size == expected.size
  for at, value in found {
    gross = pulls.sum(pull => pull[at].abs())
    expect value.is_near(expected[at], max(tolerance_for(expected), 1e-14 * gross))
  }
}

test "the proportional path is the model's, over 30 orders of magnitude" (steps: Steps) {
  expect_proportional(steps)
}

test "huge pulls that cancel out leave only the error of their last digits" {
  expect_proportional([
    Step { digit: 1, power: 0, closes: 257 },
    Step { digit: 1, power: 23, closes: none },
    Step { digit: 1, power: 0, closes: 257 },
    Step { digit: 1, power: 36, closes: none },
  ])

  expect_proportional([
    Step { digit: 4, power: 4, closes: 8 },
    Step { digit: 1, power: 20, closes: none },
    Step { digit: 1, power: 20, closes: none },
    Step { digit: 3, power: 4, closes: 1 },
    Step { digit: 4, power: 3, closes: 8 },
  ])
}

test "the model for long series agrees with the textbook one" (steps: Steps) {
  constraints = constraints_of(steps)
  if constraints.is_empty() { return }
  weights = steps.map(step => F64(step.digit))
  offsets = steps.map(step => F64(step.power - 50))
  expect model.exact_path(constraints, weights, offsets).floats()
    == model.best_path(constraints, weights, offsets)
}

test "each path is the model's, over uneven weeks, months, quarters and years of days" (seed: Int) {
  (shortest, longest) = each((5, 20), (26, 35), (85, 95), (1, 366))
  var rng = random.new(seed), constraints = List<Constraint>(), start = 0
  for _ in 0..rng.between(3, 8) {
    end = start + rng.between(shortest, longest)
    constraints.push(Constraint { start, end, total: rng.between(-100_000, 1_000_000) })
    start = end
  }

  size = start + rng.below(shortest)
  indicator = List.filled_by(size, _ => F64(rng.between(1, 1000)))
  for (found, exact) in by_each_method(constraints, indicator) {
    expect_close(found, exact.floats())
  }
}

test "the proportional path is the same at either end of a float's range" {
  spans = [Span { start: 0, end: 3, total: 100.0 }, Span { start: 3, end: 5, total: 900.0 }]
  indicator = [7.0, 5.0, 6.0, 7.0, 3.0, 4.0]
  power = each(-1074, 1021)
  scaled = indicator.map(value => value.ldexp(power))
  expect whole_proportional(spans, scaled) == whole_proportional(spans, indicator)
}

// These spans are too long for the model. But for two of equal length the answer is known: a
// parabola across the first, and the same one turned upside down across the second.
test "long spans lose no accuracy" {
  length = 100_000
  n = F64(length)
  rise = 1e9
  mean = (n * n - 1.0) / (6.0 * n)
  scale = rise / (n - 2.0 * mean)
  first = List.filled_by(length, k => scale * (F64(k * (k + 1)) / (2.0 * n) - mean))
  spans = [
    Span { start: 0, end: length, total: 0.0 },
    Span { start: length, end: 2 * length, total: rise * n },
  ]

  expect_close(whole_even(spans, 2 * length), first + first.reversed().map(value => rise - value))
}
