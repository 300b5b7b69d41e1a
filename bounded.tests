import random
import ./float_error
import ./model { Band, Constraint }
import ./paths { spans_of }

data Case { band: Band, constraints: List<Constraint>, weights: List<F64>, offsets: List<F64> }

// Many totals are at a bound or near one. The first step may be frozen, far outside the band.
fn drawn_case(edit rng: random.Rng, periods: Int, longest: Int, powers: Int) -> Case {
  floor = rng.choice([0, 0, 5, -7]) else never
  width = rng.choice([1, 3, 100, 1_000_000]) else never
  frozen = rng.below(2)
  var constraints = List<Constraint>(), end = frozen
  if frozen == 1 {
    constraints.push(Constraint { start: 0, end, total: rng.between(-900, 900) })
  }

  for _ in 0..rng.between(1, periods) {
    length = rng.between(1, longest)
    part = rng.between(0, length * width) >> (rng.choice([0, 0, 3, 60]) else never)
    spare = if rng.chance(0.3) { length * width - part } else { part }
    constraints.push(Constraint { start: end, end: end + length, total: length * floor + spare })
    end += length
  }

  sides = rng.below(3)
  size = end + rng.below(3)
  moves = rng.choice([0, 0, 2 * width]) else never
  Case {
    band: Band {
      start: frozen,
      end,
      floor: if sides == 1 { none } else { floor },
      ceiling: if sides == 2 { none } else { floor + width },
    },
    constraints,
    weights: List.filled_by(size, _ => {
      if moves > 0 or powers == 0 { 1.0 } else { F64(rng.between(1, 9) << rng.below(powers)) }
    }),
    offsets: List.filled_by(size, _ => F64(rng.between(-moves, moves))),
  }
}

fn Case.bounds(self) -> FloatBounds {
  FloatBounds {
    floor: @band.floor.map(floor => F64(floor)) else -F64.infinity(),
    ceiling: @band.ceiling.map(ceiling => F64(ceiling)) else F64.infinity(),
  }
}

// The steps after the spans keep the last ratio, so that it's compared with the model's too.
fn Case.path(self) -> FloatPath {
  spans = spans_of(@constraints)
  size = @weights.size
  carries_on = @band.start > 0
  problem = Problem { size, spans, offsets: @offsets, bounds: @bounds(), carries_on }
  var firm = best_path(problem, at => @weights[at])
  for at in firm.end..size {
    firm.path.set(at, Step { weight: @weights[at], offset: @offsets[at] }.at(firm.latest))
  }

  take firm.path
}

// The error's estimate has to cover the real one, and be as small as README.md says.
fn Case.expect_close(self, found: FloatPath, exact: model.ExactPath) {
  float_error.expect_covered(found, exact, spans_of(@constraints))
  expected = exact.floats()
  width = (@weights.max() else never) / (@weights.min() else never)
  size = 1.0 + expected.sum(value => value.abs()) + @offsets.sum(offset => offset.abs())
  for at, value in found.values {
    expect value.is_near(expected[at], 1e-13 * size * width)
    expect found.errors[at] <= 1e-13 * size * width
  }
}

test "the path is the model's, with readings that span up to 12 orders of magnitude" (seed: Int) {
  var rng = random.new(seed)
  drawn = drawn_case(edit rng, 3, 4, each(0, 1, 10, 37))
  exact = model.exact_path_within(drawn.band, drawn.constraints, drawn.weights, drawn.offsets)
  drawn.expect_close(drawn.path(), exact)
}

// These are too long for the model's search. So it holds the steps that the floats did, and then
// judges for itself whether that gives the best path.
test "the model finds no better path for weeks and months of days" (seed: Int) {
  var rng = random.new(seed)
  drawn = drawn_case(edit rng, 3, each(7, 31), rng.below(4))
  Case { band, constraints, weights, offsets } = drawn
  found = drawn.path()
  var holds = List<Constraint>()
  for period in constraints[band.start..] {
    var own = List<Constraint>()
    for step in period.start..period.end {
      for bound in [band.floor, band.ceiling] {
        if bound is some(total) and found.values[step].is_near(F64(total), found.errors[step]) {
          own.push(Constraint { start: step, end: step + 1, total })
        }
      }
    }

    holds.extend(own.first_items(period.end - period.start - 1))
  }

  exact = model.exact_path(constraints + holds, weights, offsets)
  expect model.is_best_within(band, exact, constraints, weights, offsets)
  drawn.expect_close(found, exact)
}

test "no move within a span makes a long path smoother" (seed: Int) {
  var rng = random.new(seed)
  (periods, longest) = each((300, 3), (60, 31), (4, 2000))
  drawn = drawn_case(edit rng, periods, longest, rng.below(4))
  FloatPath { values, errors } = drawn.path()
  bounds = drawn.bounds()
  ratios = List.filled_by(values.size, at => (values[at] - drawn.offsets[at]) / drawn.weights[at])
  tolerance = 1e-12 * (1.0 + (ratios.map(ratio => ratio.abs()).max() else never))
  for span in spans_of(drawn.constraints)[drawn.band.start..] {
    own = values[span.start..span.end]
    expect own.sum().is_near(span.total, tolerance * F64(own.size) * 100.0)
    var cheapest_rise = F64.infinity(), best_fall = -F64.infinity()
    for at in span.start..span.end {
      expect bounds.floor - errors[at] <= values[at] <= bounds.ceiling + errors[at]
      bend = 2.0 * ratios[at] - ratios[max(at - 1, 0)] - ratios[min(at + 1, ratios.size - 1)]
      cost = bend / drawn.weights[at]
      if values[at] + errors[at] < bounds.ceiling { cheapest_rise = min(cheapest_rise, cost) }
      if values[at] - errors[at] > bounds.floor { best_fall = max(best_fall, cost) }
    }

    expect best_fall <= cheapest_rise + tolerance
  }
}

// A shut period's steps are all at the floor, so the model only needs the first of them.
test "a year of hours beside a shut one is as accurate as its estimate says" {
  hours = 8760
  pattern: List<F64> = each([1.0], [0.1], [0.7, 1.1, 12.7])
  open = Constraint { start: 0, end: hours, total: 1_000_000_007 }
  drawn = Case {
    band: Band { start: 0, end: 2 * hours, floor: 0, ceiling: none },
    constraints: [open, Constraint { start: hours, end: 2 * hours, total: 0 }],
    weights: List.filled_by(2 * hours, step => pattern[step % pattern.size]),
    offsets: List.filled(2 * hours, 0.0),
  }

  first_shut = Constraint { start: hours, end: hours + 1, total: 0 }
  drawn.expect_close(
    drawn.path(),
    model.exact_path([open, first_shut], drawn.weights, drawn.offsets),
  )
}
