// Finds the best path through one span, between two bounds, given the ratio at each of its ends.
//
// Each end is a "knot", half a step outside the span. The knots and the steps that are held at a
// bound are anchors. Between two anchors the ratios follow a straight line, plus a bulge. The
// weights give each bulge its shape, and one factor scales them all so that the total is met.
//
// Steps are held in rounds, by Bitran and Hax's variable fixing. The taut string brings the path
// inside the bounds without changing that factor. If that leaves too much, the factor has to fall,
// which lowers every step, so those that the string left at the floor belong there. If it
// leaves too little, those at the ceiling do. So a held step is never let go.

import ./bounds { FloatBounds }
import ./estimates { Estimate, noise }
import ./running_sum { RunningSum }
import ./taut_string { Crossing, Gate, Side }

// A step's value is its offset, plus its weight times its ratio. The weight is positive.
pub data Step { weight: F64, offset: F64 }

// How a span's roughness depends on one of its knots: the first and second derivatives.
pub data Pull { slope: Estimate, stiffness: F64 }

// `roughness` is half the sum of the squared changes in the ratio, where the half steps to the
// knots count double. `coupling` is its derivative by one knot and then the other.
pub data Response { roughness: F64, left: Pull, right: Pull, coupling: F64 }

pub data Fit { values: List<Estimate>, last_ratio: Estimate, response: Response }

// The bounds have to leave the total within reach.
pub fn best(
  steps: [Step],
  total: F64,
  bounds: FloatBounds,
  left: Estimate,
  right: Estimate,
) -> Fit {
  proved require not steps.is_empty()
  claim result.values.size == steps.size

  // A total that's just at a bound holds every step there. Any that was left free would make the
  // span seem to give way to its knots, when it can't.
  forced = [bounds.floor, bounds.ceiling].first_where(bound => bound * F64(steps.size) == total)
  var holds = List<F64?>.filled(steps.size, forced)
  loop {
    (ratios, response) = solve(steps, holds, total, left, right)
    if hold_more(edit holds, steps, ratios, total, bounds) { continue }
    values = List.filled_by(steps.size, at => {
      if holds[at] is some(value) {
        Estimate { value, error: 0.0 }
      } else {
        steps[at].at(ratios[at])
      }
    })

    return Fit { values, last_ratio: ratios[ratios.size - 1], response }
  }
}

pub fn Step.at(self, ratio: Estimate) -> Estimate {
  Estimate {
    value: @offset + @weight * ratio.value,
    error: noise * @offset.abs() + @weight * ratio.error,
  }
}

fn Step.ratio_for(self, value: F64) -> F64 { (value - @offset) / @weight }

fn Step.held_at(self, value: F64) -> Estimate {
  ratio = @ratio_for(value)
  Estimate { value: ratio, error: noise * (ratio.abs() + @offset.abs() / @weight) }
}

fn bound_on(side: Side, bounds: FloatBounds) -> F64 {
  if side is :low { bounds.floor } else { bounds.ceiling }
}

// Whether the free steps are inside the bounds. A path that runs along a bound other than 0 strays
// over it by float error, which doesn't count. Holding those steps would only move the error to
// others, for hundreds of rounds.
fn is_inside(bounds: FloatBounds, holds: [F64?], steps: [Step], ratios: [Estimate]) -> Bool {
  proved require holds.size == ratios.size == steps.size

  low = bounds.floor - 2.0 * noise * bounds.floor.abs()
  high = bounds.ceiling + 2.0 * noise * bounds.ceiling.abs()
  for at, step in steps {
    ratio = ratios[at].value
    if holds[at] is none and (ratio < step.ratio_for(low) or ratio > step.ratio_for(high)) {
      return false
    }
  }

  true
}

// Does one round of holding. Returns false if no step needed it.
fn hold_more(
  edit holds: List<F64?>,
  steps: [Step],
  ratios: [Estimate],
  total: F64,
  bounds: FloatBounds,
) -> Bool {
  proved require holds.size == ratios.size == steps.size
  claim holds.size == steps.size

  if is_inside(bounds, holds, steps, ratios) { return false }
  var gates: List<Gate> = [Gate { position: -0.5, low: 0.0, high: 0.0 }]
  gates.reserve(steps.size + 1)
  for at, step in steps {
    is_free = holds[at] is none
    gates.push(Gate {
      position: F64(at),
      low: if is_free { step.ratio_for(bounds.floor) - ratios[at].value } else { 0.0 },
      high: if is_free { step.ratio_for(bounds.ceiling) - ratios[at].value } else { 0.0 },
    })
  }

  gates.push(Gate { position: F64(steps.size) - 0.5, low: 0.0, high: 0.0 })
  string = taut_string.pull(gates)
  crossings = string[1..steps.size + 1]

  // The values are added up, and not their corrections, which may be huge and cancel out.
  var excess = RunningSum()
  excess.add(-total)
  for at, step in steps {
    Crossing { height, bent_by } = crossings[at]
    corrected = step.offset + step.weight * (ratios[at].value + height)
    inside = min(max(corrected, bounds.floor), bounds.ceiling)
    excess.add(holds[at] else bent_by.map(side => bound_on(side, bounds)) else inside)
  }

  // If the string doesn't touch the side that the excess points to, that's only float error.
  sides: [Side; 2] = if excess.value() > 0.0 { [:low, :high] } else { [:high, :low] }
  for side in sides {
    var has_held = false
    for at, crossing in crossings {
      if holds[at] is none and crossing.bent_by == side {
        holds[at] = bound_on(side, bounds)
        has_held = true
      }
    }

    if has_held { return true }
  }

  false
}

// Returns the best ratios that meet the total, with just these steps held at these values.
fn solve(
  steps: [Step],
  holds: [F64?],
  total: F64,
  left: Estimate,
  right: Estimate,
) -> (List<Estimate>, Response) {
  proved require holds.size == steps.size > 0
  claim result.0.size == steps.size

  // Weights are measured against the heaviest free step's, so that their squares can't underflow.
  var unit = 0.0
  for at, step in steps {
    if holds[at] is none { unit = max(unit, step.weight) }
  }

  var shapes = List.filled(steps.size, Shape { weight: 0.0, line: left, bulge: 0.0 })
  var from_left = List<Reach>(), ahead = Reach(left), behind = Reach(right)
  from_left.reserve(steps.size)
  for at, step in steps {
    from_left.push(ahead)
    ahead.pass(step, holds[at], unit)
  }

  for at, step in reverse steps {
    shapes[at] = if holds[at] is some(value) {
      Shape { weight: 0.0, line: step.held_at(value), bulge: 0.0 }
    } else {
      shape_between(from_left[at], behind, step.weight / unit)
    }

    behind.pass(step, holds[at], unit)
  }

  // With every step held, there's nothing to scale.
  var ratios = shapes.map(shape => shape.line)
  var factor = Estimate { value: 0.0, error: 0.0 }, resistance = 0.0
  if unit > 0.0 {
    (ratios, factor, resistance) = meet_total(shapes, rest_of(total, steps, holds, unit))
  }

  (
    ratios,
    Response {
      roughness: roughness_of(ratios, left.value, right.value),
      left: behind.pull_on(left, factor, resistance),
      right: ahead.pull_on(right, factor, resistance),
      coupling: resistance * ahead.leverage() * behind.leverage()
        - if holds.all(hold => hold is none) { 1.0 / F64(steps.size) } else { 0.0 },
    },
  )
}

// The nearest anchor on one side of a place. `moment` adds up each weight between them, times its
// distance from the anchor.
data Reach { anchor: Estimate, distance: F64, moment: RunningSum }

fn Reach.new(knot: Estimate) -> Reach {
  Reach { anchor: knot, distance: 0.5, moment: RunningSum() }
}

// Moves on to the next step.
fn Reach.pass(edit self, step: Step, hold: F64?, unit: F64) {
  if hold is some(value) {
    self = Reach { anchor: step.held_at(value), distance: 1.0, moment: RunningSum() }
  } else {
    @moment.add(step.weight / unit * @distance)
    @distance += 1.0
  }
}

// These two are for a Reach that has passed every step, and so is half a step beyond a knot. The
// leverage is how much the lines add to the total when that knot rises by 1.
fn Reach.leverage(self) -> F64 { @moment.value() / (@distance - 0.5) }

fn Reach.pull_on(self, knot: Estimate, factor: Estimate, resistance: F64) -> Pull {
  length = @distance - 0.5
  leverage = @leverage()
  Pull {
    slope: Estimate {
      value: (knot.value - @anchor.value) / length - factor.value * leverage,
      error: (knot.error + @anchor.error) / length + factor.error * leverage,
    },
    stiffness: 1.0 / length + resistance * leverage * leverage,
  }
}

// A step's ratio is its line, plus the factor times its bulge. A held step has no weight here.
data Shape { weight: F64, line: Estimate, bulge: F64 }

fn shape_between(left: Reach, right: Reach, weight: F64) -> Shape {
  length = left.distance + right.distance
  (to_left, to_right) = (right.distance / length, left.distance / length)
  Shape {
    weight,
    line: Estimate {
      value: to_left * left.anchor.value + to_right * right.anchor.value,
      error: to_left * left.anchor.error + to_right * right.anchor.error,
    },
    bulge: to_left * (left.moment.value() + weight * left.distance)
      + to_right * right.moment.value(),
  }
}

// Returns what the free steps' weights times their ratios have to add up to.
fn rest_of(total: F64, steps: [Step], holds: [F64?], unit: F64) -> Estimate {
  proved require holds.size == steps.size

  var rest = RunningSum(), offsets = 0.0
  rest.add(total)
  for at, step in steps {
    rest.add(-(holds[at] else step.offset))
    if holds[at] is none { offsets += step.offset.abs() }
  }

  Estimate { value: rest.value() / unit, error: noise * (rest.value().abs() + offsets) / unit }
}

// Returns the ratios, the factor, and how much the factor rises for each unit of the total.
fn meet_total(shapes: [Shape], rest: Estimate) -> (List<Estimate>, Estimate, F64) {
  claim result.0.size == shapes.size

  var bulk = RunningSum(), lines = RunningSum(), doubt = 0.0
  for shape in shapes {
    if shape.weight == 0.0 { continue }
    bulk.add(shape.weight * shape.bulge)
    lines.add(shape.weight * shape.line.value)
    doubt += shape.weight * shape.line.error
  }

  resistance = 1.0 / bulk.value()
  factor = Estimate {
    value: (rest.value - lines.value()) * resistance,
    error: (rest.error + doubt) * resistance,
  }

  var ratios = shapes.map(shape => {
    Estimate {
      value: shape.line.value + factor.value * shape.bulge,
      error: shape.line.error + factor.error * shape.bulge,
    }
  })

  // If one step makes most of the bulge, its line may be huge and cancel out. It's more accurate
  // to give it what the others leave.
  if shapes.find_where(shape => shape.weight * shape.bulge * resistance > 0.75) is some(main) {
    var left_over = RunningSum(), error = rest.error
    left_over.add(rest.value)
    for at, shape in shapes {
      if at == main or shape.weight == 0.0 { continue }
      left_over.add(-shape.weight * ratios[at].value)
      error += shape.weight * ratios[at].error
    }

    weight = shapes[main].weight
    ratios[main] = Estimate { value: left_over.value() / weight, error: error / weight }
  }

  (ratios, factor, resistance)
}

fn roughness_of(ratios: [Estimate], left: F64, right: F64) -> F64 {
  var sum = 0.0, before = left
  for at, ratio in ratios {
    change = ratio.value - before
    sum += change * change * if at == 0 { 1.0 } else { 0.5 }
    before = ratio.value
  }

  sum + (right - before) * (right - before)
}
