// Finds the best path whose values stay between two bounds.
//
// There's a knot at each boundary, half a step from the steps on either side, and one at each end
// of the spans. Given the ratios there, each span's best path can be found alone. The sum of their
// roughness is a convex function of the knots, made of quadratic pieces, and its least is that of
// the whole path. Newton's method finds it, exactly once it's on the right piece. Each span has
// just two knots, so the equations are tridiagonal.

import ./bounds { FloatBounds }
import ./estimates { Estimate, noise }
import ./paths { FirmPath, FloatPath }
import ./problem { Problem }
import ./span_fit { Fit, Response, Step }
import ./tridiagonal { Row }

// The search ends by itself, in a few rounds. But where floats have lost the path's shape, their
// errors can keep it going. Every round's path meets the totals inside the bounds.
const max_rounds = 200

// Returns the path with its last step's ratio.
pub fn best_path(problem: Problem, weight_at: fn(Size) -> F64) -> FirmPath<Estimate> {
  proved require problem.is_sound()
  claim result.path.values.size == problem.size

  // A weight that has underflowed is kept positive, since a bound has to be divided by it.
  steps = List.filled_by(problem.size, step => {
    Step { weight: max(weight_at(step), 5e-324), offset: problem.offset(step) }
  })

  search = Search { problem, steps }
  knots = search.best_knots()
  var path = FloatPath {
    values: List.filled(steps.size, 0.0),
    errors: List.filled(steps.size, 0.0),
  }

  var latest = Estimate { value: 0.0, error: 0.0 }
  for at, span in problem.spans {
    fit = search.fit(at, knots[at], knots[at + 1])
    for step, estimate in fit.values { path.set(span.start + step, estimate) }
    latest = fit.last_ratio
  }

  FirmPath { path, end: problem.end(), latest }
}

data Search { problem: Problem, steps: [Step] }

spec fn Search.is_sound(self) -> Bool { @problem.is_sound() and @steps.size == @problem.size }

// A knot's ratio is measured as the span before it measures its own.
fn Search.fit(self, at: Size, left: Estimate, right: Estimate) -> Fit {
  proved require @is_sound() and at < @problem.spans.size
  claim result.values.size == @problem.spans[at].end - @problem.spans[at].start

  span = @problem.spans[at]
  rise = @problem.rise(at)
  bounds = if at < @problem.first_open() { FloatBounds {} } else { @problem.bounds }
  risen = Estimate { value: left.value + rise, error: left.error + noise * rise.abs() }
  span_fit.best(@steps[span.start..span.end], span.total, bounds, risen, right)
}

fn Search.response(self, at: Size, knots: [F64]) -> Response {
  proved require @is_sound() and at < @problem.spans.size == knots.size - 1

  @fit(at, Estimate.with_noise(knots[at]), Estimate.with_noise(knots[at + 1])).response
}

// The knots' ratios, and each span's response to them.
data Guess { knots: List<F64>, responses: List<Response> } where knots.size == responses.size + 1

// A span whose total is next to a bound has nearly every step held, unless its knots are near that
// bound too, and each round then only doubles the free ones. So a knot starts at a bound, if that's
// nearer than 0 to the mean of the span before it. The first open span stands in where there's
// none.
fn Search.starting_knot(self, at: Size) -> F64 {
  proved require @is_sound() and at <= @problem.spans.size

  span = @problem.spans.get(max(at - 1, @problem.first_open())) else return 0.0
  length = F64(span.end - span.start)
  totals = [0.0, @problem.bounds.floor * length, @problem.bounds.ceiling * length]
  nearest = totals.min_by(total => (total - span.total).abs()) else never
  nearest / @steps[span.start..span.end].sum(step => step.weight)
}

fn Search.best_knots(self) -> List<Estimate> {
  proved require @is_sound()
  claim result.size == @problem.spans.size + 1

  knots = List.filled_by(@problem.spans.size + 1, at => @starting_knot(at))
  var guess = Guess {
    knots,
    responses: List.filled_by(@problem.spans.size, at => @response(at, knots)),
  }

  for _ in 0..max_rounds {
    rows = guess.equations()
    if rows.all(row => row.target == 0.0) { break }
    guess = @improved(guess, tridiagonal.solve(rows))
  }

  // The errors spread as the slopes do, but with nothing canceling out.
  errors = tridiagonal.solve(List.filled_by(guess.knots.size, at => {
    row = guess.equation(at)
    slope = guess.slope(at)
    Row { ..row, next: -row.next.abs(), target: slope.value.abs() + slope.error }
  }))

  List.filled_by(errors.size, at => Estimate { value: guess.knots[at], error: errors[at] })
}

// Makes Newton's move, or else the first of half of it, a quarter and so on that's sure to help.
fn Search.improved(self, from: Guess, take move: List<F64>) -> Guess {
  proved require @is_sound() and from.responses.size == @problem.spans.size == move.size - 1
  claim result.responses.size == @problem.spans.size

  loop {
    knots = List.filled_by(move.size, at => from.knots[at] + move[at])
    responses = List.filled_by(@problem.spans.size, at => {
      is_unmoved = knots[at] == from.knots[at] and knots[at + 1] == from.knots[at + 1]
      if is_unmoved { from.responses[at] } else { @response(at, knots) }
    })

    to = Guess { knots, responses }
    if not overshoots(from, to, move) { return to }
    for edit distance in move { distance /= 2.0 }
  }
}

// A move has gone too far if it ends uphill, and has gained almost none of what its start promised.
fn overshoots(from: Guess, to: Guess, move: [F64]) -> Bool {
  proved require from.knots.size == to.knots.size == move.size

  var promised = 0.0, uphill = 0.0, gained = 0.0
  for at, distance in move {
    promised -= distance * from.sure_slope(at)
    uphill += distance * to.sure_slope(at)
  }

  for at, response in to.responses { gained += from.responses[at].roughness - response.roughness }
  promised > 0.0 and uphill > 0.0 and gained < 0.01 * promised
}

// How the whole path's roughness changes with one knot.
fn Guess.slope(self, at: Size) -> Estimate {
  level = Estimate { value: 0.0, error: 0.0 }
  before = @responses.get(at - 1)?.right.slope else level
  after = @responses.get(at)?.left.slope else level
  Estimate { value: before.value + after.value, error: before.error + after.error }
}

// A slope that floats can't tell from 0 counts as 0. So the errors of a span with huge values can't
// hide what's left to do in one with small values.
fn Guess.sure_slope(self, at: Size) -> F64 {
  slope = @slope(at)
  if slope.value.abs() > slope.error { slope.value } else { 0.0 }
}

// Newton's equation for how far one knot should move.
fn Guess.equation(self, at: Size) -> Row {
  after = @responses.get(at)
  Row {
    diagonal: (@responses.get(at - 1)?.right.stiffness else 0.0) + (after?.left.stiffness else 0.0),
    next: after?.coupling else 0.0,
    target: -@sure_slope(at),
  }
}

fn Guess.equations(self) -> List<Row> {
  claim result.size == @knots.size

  List.filled_by(@knots.size, at => @equation(at))
}
