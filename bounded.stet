// Finds the best path whose values stay between two bounds.
//
// There's a knot at each boundary, half a step from the steps on either side, and one at each end
// of the spans. Given the ratios there, each span's best path can be found alone. The sum of their
// roughness is a convex function of the knots, made of quadratic pieces, and its least is that of
// the whole path. Newton's method finds it, exactly once it's on the right piece. Each span has
// just two knots, so the equations are tridiagonal.

import ./bounds { FloatBounds }
import ./estimates { Estimate, noise }
import ./paths { FloatPath, Span, fit_in }
import ./span_fit { Fit, Response, Step }
import ./tridiagonal { Row }

// Bounds on every value from this step on.
pub data Corridor { start: Size = 0, bounds: FloatBounds = FloatBounds {} }

// Whether a value in the spans is outside the corridor by more than float error, or has overflowed.
pub fn Corridor.is_left_by(self, path: FloatPath, spans: [Span]) -> Bool {
  proved require fit_in(spans, path.values.size)

  if @bounds == FloatBounds {} { return false }
  for step in @start..(spans.last()?.end else 0) {
    (value, error) = (path.values[step], path.errors[step])
    if not (error.is_finite() and @bounds.floor - error <= value <= @bounds.ceiling + error) {
      return true
    }
  }

  false
}

// Cuts each value in the corridor to the bound that it passes, if any.
pub fn Corridor.cut(self, take path: FloatPath) -> FloatPath {
  claim result.values.size == path.values.size

  for step in @start..path.values.size {
    value = path.values[step]
    if value < @bounds.floor or value > @bounds.ceiling {
      path.values[step] = if value < @bounds.floor { @bounds.floor } else { @bounds.ceiling }
      path.errors[step] = 0.0
    }
  }

  path
}

// The search ends by itself, in a few rounds. But where floats have lost the path's shape, their
// errors can keep it going. Every round's path meets the totals inside the bounds.
const max_rounds = 200

// Returns the path that's best for the spans, inside the corridor, which has to leave each total
// within reach. After the last span the ratio stays as it was, whatever the bounds are. A span's
// rise is a jump in the ratio at its start that doesn't count as a change.
pub fn best_path(spans: [Span], steps: [Step], rises: [F64], corridor: Corridor) -> FloatPath {
  proved require fit_in(spans, steps.size) and rises.size == spans.size
  claim result.values.size == steps.size

  problem = Problem { spans, steps, rises, corridor }
  knots = problem.best_knots()
  var path = FloatPath {
    values: List.filled(steps.size, 0.0),
    errors: List.filled(steps.size, 0.0),
  }

  for at, span in spans {
    var fit = problem.fit(at, knots[at], knots[at + 1])
    if at + 1 == spans.size {
      for step in steps[span.end..] { fit.values.push(step.at(fit.last_ratio)) }
    }

    for step, estimate in fit.values { path.set(span.start + step, estimate) }
  }

  path
}

data Problem { spans: [Span], steps: [Step], rises: [F64], corridor: Corridor }

spec fn Problem.is_sound(self) -> Bool {
  fit_in(@spans, @steps.size) and @rises.size == @spans.size
}

// A knot's ratio is measured as the span before it measures its own.
fn Problem.fit(self, at: Size, left: Estimate, right: Estimate) -> Fit {
  proved require @is_sound() and at < @spans.size
  claim result.values.size == @spans[at].end - @spans[at].start

  span = @spans[at]
  rise = @rises[at]
  bounds = if span.start < @corridor.start { FloatBounds {} } else { @corridor.bounds }
  risen = Estimate { value: left.value + rise, error: left.error + noise * rise.abs() }
  span_fit.best(@steps[span.start..span.end], span.total, bounds, risen, right)
}

fn Problem.response(self, at: Size, knots: [F64]) -> Response {
  proved require @is_sound() and at < @spans.size == knots.size - 1

  @fit(at, Estimate.with_noise(knots[at]), Estimate.with_noise(knots[at + 1])).response
}

// The knots' ratios, and each span's response to them.
data Guess { knots: List<F64>, responses: List<Response> } where knots.size == responses.size + 1

// A span whose total is next to a bound has nearly every step held, unless its knots are near that
// bound too, and each round then only doubles the free ones. So a knot starts at a bound, if that's
// nearer than 0 to the mean of the span before it. The first open span stands in where there's
// none.
fn Problem.starting_knot(self, at: Size) -> F64 {
  proved require @is_sound() and at <= @spans.size

  span = @spans[max(at - 1, 0)..].first_where(each => each.start >= @corridor.start) else return 0.0
  length = F64(span.end - span.start)
  totals = [0.0, @corridor.bounds.floor * length, @corridor.bounds.ceiling * length]
  nearest = totals.min_by(total => (total - span.total).abs()) else never
  nearest / @steps[span.start..span.end].sum(step => step.weight)
}

fn Problem.best_knots(self) -> List<Estimate> {
  proved require @is_sound()
  claim result.size == @spans.size + 1

  knots = List.filled_by(@spans.size + 1, at => @starting_knot(at))
  var guess = Guess { knots, responses: List.filled_by(@spans.size, at => @response(at, knots)) }
  for _ in 0..max_rounds {
    rows = guess.equations()
    if rows.all(row => row.target == 0.0) { break }
    guess = @improved(guess, tridiagonal.solve(rows))
  }

  // The errors spread as the slopes do, but with nothing canceling out.
  errors = tridiagonal.solve(List.filled_by(guess.knots.size, at => {
    row = guess.equation(at)
    slope = guess.slope(at)
    Row { ..row, next: -row.next.abs(), target: slope.value.abs() + slope.error }
  }))

  List.filled_by(errors.size, at => Estimate { value: guess.knots[at], error: errors[at] })
}

// Makes Newton's move, or else the first of half of it, a quarter and so on that's sure to help.
fn Problem.improved(self, from: Guess, take move: List<F64>) -> Guess {
  proved require @is_sound() and from.responses.size == @spans.size == move.size - 1
  claim result.responses.size == @spans.size

  loop {
    knots = List.filled_by(move.size, at => from.knots[at] + move[at])
    responses = List.filled_by(@spans.size, at => {
      is_unmoved = knots[at] == from.knots[at] and knots[at + 1] == from.knots[at + 1]
      if is_unmoved { from.responses[at] } else { @response(at, knots) }
    })

    to = Guess { knots, responses }
    if not overshoots(from, to, move) { return to }
    for edit distance in move { distance /= 2.0 }
  }
}

// A move has gone too far if it ends uphill, and has gained almost none of what its start promised.
fn overshoots(from: Guess, to: Guess, move: [F64]) -> Bool {
  proved require from.knots.size == to.knots.size == move.size

  var promised = 0.0, uphill = 0.0, gained = 0.0
  for at, distance in move {
    promised -= distance * from.sure_slope(at)
    uphill += distance * to.sure_slope(at)
  }

  for at, response in to.responses { gained += from.responses[at].roughness - response.roughness }
  promised > 0.0 and uphill > 0.0 and gained < 0.01 * promised
}

// How the whole path's roughness changes with one knot.
fn Guess.slope(self, at: Size) -> Estimate {
  level = Estimate { value: 0.0, error: 0.0 }
  before = @responses.get(at - 1)?.right.slope else level
  after = @responses.get(at)?.left.slope else level
  Estimate { value: before.value + after.value, error: before.error + after.error }
}

// A slope that floats can't tell from 0 counts as 0. So the errors of a span with huge values can't
// hide what's left to do in one with small values.
fn Guess.sure_slope(self, at: Size) -> F64 {
  slope = @slope(at)
  if slope.value.abs() > slope.error { slope.value } else { 0.0 }
}

// Newton's equation for how far one knot should move.
fn Guess.equation(self, at: Size) -> Row {
  after = @responses.get(at)
  Row {
    diagonal: (@responses.get(at - 1)?.right.stiffness else 0.0) + (after?.left.stiffness else 0.0),
    next: after?.coupling else 0.0,
    target: -@sure_slope(at),
  }
}

fn Guess.equations(self) -> List<Row> {
  claim result.size == @knots.size

  List.filled_by(@knots.size, at => @equation(at))
}
