import random

const plain = Step { weight: 1.0, offset: 0.0 }
const from_zero = FloatBounds { floor: 0.0 }

fn knot(value: F64) -> Estimate { Estimate.with_noise(value) }

fn Fit.near(self, expected: [F64]) -> Bool {
  @values.size == expected.size
    and List
      .filled_by(expected.size, at => at)
      .all(at => @values[at].value.is_near(expected[at], 1e-9))
}

test "with nothing to hold it back, a span whose total suits its knots is a straight line" {
  expect best([plain; 4], 16.0, FloatBounds {}, knot(0.0), knot(8.0)).near([1.0, 3.0, 5.0, 7.0])
}

test "a total at either bound holds every step there" {
  bounds = FloatBounds { floor: 2.0, ceiling: 5.0 }
  level = each(2.0, 5.0)
  expect best([plain; 9], 9.0 * level, bounds, knot(-40.0), knot(70.0)).near([level; 9])
}

test "a span whose total is at a bound doesn't give way, even to knots that are at it too" {
  level = each(2.0, 5.0)
  fit = best(
    [plain; 9],
    9.0 * level,
    FloatBounds { floor: 2.0, ceiling: 5.0 },
    knot(level),
    knot(level),
  )
  expect fit.response.left.stiffness == 2.0 and fit.response.coupling == 0.0
}

test "a huge knot gives the nearest step all that it can take, and is felt no further" {
  huge = knot(each(1e6, 1e40, 1e300))
  expect best([plain; 3], 300.0, from_zero, knot(0.0), huge).near([0.0, 0.0, 300.0])
  expect best([plain; 3], 300.0, FloatBounds { floor: 0.0, ceiling: 200.0 }, knot(0.0), huge)
    .near([100.0 / 7.0, 600.0 / 7.0, 200.0])
}

data Case { steps: List<Step>, total: F64, bounds: FloatBounds, left: F64, right: F64 }

fn drawn_case(seed: Int) -> Case {
  var rng = random.new(seed)
  steps = List.filled_by(rng.between(1, 40), _ => {
    Step { weight: 0.1 + rng.float(), offset: 20.0 * rng.float() }
  })

  Case {
    steps,
    total: F64(steps.size) * 30.0 * rng.float(),
    bounds: FloatBounds {
      floor: if rng.chance(0.2) { -F64.infinity() } else { 0.0 },
      ceiling: if rng.chance(0.2) { F64.infinity() } else { 30.0 },
    },
    left: 200.0 * rng.float() - 100.0,
    right: 200.0 * rng.float() - 100.0,
  }
}

fn Case.fit(self, left_by: F64 = 0.0, right_by: F64 = 0.0) -> Fit {
  best(@steps, @total, @bounds, knot(@left + left_by), knot(@right + right_by))
}

test "no move from one step to another that the bounds allow makes a span smoother" (seed: Int) {
  drawn = drawn_case(seed)
  values = drawn.fit().values.map(estimate => estimate.value)
  expect values.sum().is_near(drawn.total, 1e-9)

  // A ratio that's mirrored in a knot makes a whole step of the half one.
  own = List.filled_by(values.size, at => drawn.steps[at].ratio_for(values[at]))
  ratios = [2.0 * drawn.left - own[0]] + own + [2.0 * drawn.right - own[own.size - 1]]
  var cheapest_rise = F64.infinity(), best_fall = -F64.infinity()
  for at, value in values {
    expect drawn.bounds.floor - 1e-9 <= value <= drawn.bounds.ceiling + 1e-9
    cost = (2.0 * ratios[at + 1] - ratios[at] - ratios[at + 2]) / drawn.steps[at].weight
    if value < drawn.bounds.ceiling { cheapest_rise = min(cheapest_rise, cost) }
    if value > drawn.bounds.floor { best_fall = max(best_fall, cost) }
  }

  expect best_fall <= cheapest_rise + 1e-8
}

// A nudge could change which steps are held, and then the derivatives jump, so these are fixed.
test "the response gives the derivatives of the roughness" {
  drawn = drawn_case(each(0..50))
  nudge = 1e-5
  here = drawn.fit().response
  left = drawn.fit(left_by: nudge).response
  right = drawn.fit(right_by: nudge).response
  for (before, after, derivative) in [
    (here.roughness, left.roughness, here.left.slope.value),
    (here.roughness, right.roughness, here.right.slope.value),
    (here.left.slope.value, left.left.slope.value, here.left.stiffness),
    (here.right.slope.value, right.right.slope.value, here.right.stiffness),
    (here.right.slope.value, left.right.slope.value, here.coupling),
  ] {
    expect ((after - before) / nudge).is_near(derivative, 1e-4)
  }
}
