import big { Integer }
import random
import ./model { Constraint, ExactPath }
import ./paths { FloatPath, spans_of }
import ./smoothing

// Rounding adds up the errors from the start of each span, so that's how they're compared.
pub fn expect_covered(found: FloatPath, exact: ExactPath, spans: [Span]) {
  var drift = 0.0, allowed = 0.0
  for at, value in found.values {
    if spans.any(span => span.end == at) {
      drift = 0.0
      allowed = 0.0
    }

    // The difference is taken exactly, since it's often below a float's last digit.
    scaled = Integer.from_float(value.ldexp(256)) else panic("the value isn't finite")
    difference = scaled.mul(exact.denominator).sub(exact.numerators[at].shl(256))
    drift += difference.divide_to_float(exact.denominator.shl(256)) else panic("it's far out")
    allowed += found.errors[at]
    expect drift.abs() <= allowed
  }
}

fn expect_each_path_covered(constraints: [Constraint], indicator: [F64]) {
  for (found, exact) in smoothing.by_each_method(constraints, indicator) {
    expect_covered(found, exact, spans_of(constraints))
  }
}

test "the estimate covers the real error, with totals and readings of very mixed sizes" (
  seed: Int,
) {
  longest = each(3, 35, 366)
  var rng = random.new(seed), constraints = List<Constraint>(), start = 0
  total_powers = rng.between(1, 50)
  for _ in 0..rng.between(1, 8) {
    end = start + rng.between(1, if rng.chance(0.3) { 2 } else { longest })
    total = if rng.chance(0.3) { 0 } else { rng.between(-1000, 1000) << rng.below(total_powers) }
    constraints.push(Constraint { start, end, total })
    start = end
  }

  size = start + rng.below(longest)
  powers = rng.between(1, 40)
  indicator = List.filled_by(size, _ => F64(rng.between(1, 1000) << rng.below(powers)))
  expect_each_path_covered(constraints, indicator)
}

// Adding the same number again and again rounds the same way each time, so the errors don't cancel.
// Readings that repeat do that, and so does a steady trend in the totals.
test "the estimate covers the real error, over long periods whose readings repeat" {
  pattern: List<F64> = each([1.0], [0.1], [0.3], [0.7, 1.1, 12.7])
  totals = each([1000, 1, 1000], [-1000, 0, 1000])
  length = each(2208, 35_040)
  constraints = List.filled_by(totals.size, at => {
    Constraint { start: at * length, end: (at + 1) * length, total: totals[at] }
  })

  indicator = List.filled_by(totals.size * length, step => pattern[step % pattern.size])
  expect_each_path_covered(constraints, indicator)
}

// Returns the estimate for the last step, when a huge total is followed by totals of 100.
fn last_error(lengths: [Size]) -> F64 {
  var spans: List<Span> = [Span { start: 0, end: 30, total: 1e18 }], start = 30
  for length in lengths {
    spans.push(Span { start, end: start + length, total: 100.0 })
    start += length
  }

  span_weights = spans.map(span => F64(span.end - span.start))
  estimate(Problem { size: start, spans }, span_weights, List.filled(start, 1.0)).0[start - 1]
}

test "a huge total adds nothing to the estimate far away, or beyond a single step" {
  expect last_error([30; 60]) < 1e-13
  expect last_error([1, 30]) < 1e-12
}
