// Denton's problem as a textbook states it, solved slowly in exact arithmetic. It shares nothing
// with the package's code.

import big { Integer }

// The values in start..end have to add up to total + fraction.
pub data Constraint { start: Int, end: Int, total: Int, fraction: Fraction = no_fraction }

pub data Fraction { numerator: Integer, denominator: Integer }

const no_fraction = Fraction { numerator: Integer.from_int(0), denominator: Integer.from_int(1) }

// For a total that may not fit in an Int.
pub fn Constraint.of_wide(start: Int, end: Int, total: i128) -> Constraint {
  fraction = Fraction { ..no_fraction, numerator: Integer.from_i128(total) }
  Constraint { start, end, total: 0, fraction }
}

// Returns an equation for the whole total, given the one that leaves out its fraction. The last
// number in each is the right-hand side.
fn Fraction.added_to(self, equation: [Integer]) -> List<Integer> {
  var scaled = equation.map(number => number.mul(@denominator))
  scaled[scaled.size - 1] = scaled[scaled.size - 1].add(@numerator)
  scaled
}

// Each value is offset + weight * r. This minimizes the sum of (r[t] - r[t - 1])², by solving the
// Lagrange conditions, which have an unknown for each step and for each constraint. The weights and
// offsets have to be whole numbers.
pub fn best_path(constraints: [Constraint], weights: [F64], offsets: [F64]) -> List<F64> {
  steps = weights.size
  size = steps + constraints.size
  var matrix = List.filled(size, List.filled(size + 1, Integer.from_int(0)))
  for t in 1..steps {
    for (row, column, amount) in [(t, t, 1), (t - 1, t - 1, 1), (t, t - 1, -1), (t - 1, t, -1)] {
      matrix[row][column] = matrix[row][column].add_int(amount)
    }
  }

  for at, constraint in constraints {
    var target = Integer.from_int(constraint.total)
    for t in constraint.start..constraint.end {
      matrix[steps + at][t] = whole(weights[t])
      matrix[t][steps + at] = whole(weights[t])
      target = target.sub(whole(offsets[t]))
    }

    matrix[steps + at][size] = target
    matrix[steps + at] = constraint.fraction.added_to(matrix[steps + at])
  }

  eliminate(edit matrix)
  List.filled_by(steps, t => {
    denominator = matrix[t][t]
    numerator = whole(weights[t]).mul(matrix[t][size]).add(whole(offsets[t]).mul(denominator))
    numerator.divide_to_float(denominator) else panic("the value is too large for a float")
  })
}

// A path in fractions that share one positive denominator.
pub data ExactPath { numerators: List<Integer>, denominator: Integer }

pub fn ExactPath.floats(self) -> List<F64> {
  @numerators.map(numerator => {
    numerator.divide_to_float(@denominator) else F64(numerator.sign()) * F64.infinity()
  })
}

// Replaces the last values with these, which share a positive denominator.
pub fn ExactPath.end_with(edit self, values: [Fraction]) {
  first = values.first() else return
  kept = @numerators[..@numerators.size - values.size].map(each => each.mul(first.denominator))
  @numerators = kept + values.map(value => value.numerator.mul(@denominator))
  @denominator = @denominator.mul(first.denominator)
}

// Rounds the steps in start..end. Each takes the whole number on whichever side of it leaves the
// running sum nearer the path's. On a tie that's the side toward zero, so the unit is left for
// later.
pub fn ExactPath.rounded(self, start: Int, end: Int) -> List<Int> {
  var values = List<Int>(), owed = Integer.from_int(0)
  for numerator in @numerators[start..end] {
    division = numerator.div_rem_truncated(@denominator) else never
    unit = division.remainder.sign()
    if_kept = owed.add(division.remainder)
    if_paid = if_kept.sub(@denominator.mul_int(unit))
    pays = if_paid.abs().compare(if_kept.abs()) < 0
    owed = if pays { if_paid } else { if_kept }
    values.push((division.quotient.to_int() else panic("too large")) + if pays { unit } else { 0 })
  }

  values
}

// Solves the same conditions as `best_path`, for series that are too long for it. They say that r
// bends at each step by its weight times its constraints' multipliers. So r is a constant plus a
// multiple of one known curve for each constraint, and only those numbers are unknown. The weights
// and offsets may be any finite numbers.
pub fn exact_path(constraints: [Constraint], weights: [F64], offsets: [F64]) -> ExactPath {
  (whole_weights, _) = doubled_until_whole(weights)
  (whole_offsets, doublings) = doubled_until_whole(offsets)
  var curves = constraints.map(constraint => curve_of(constraint, whole_weights))
  curves.push(weights.map(_ => Integer.from_int(1)))
  shapes = curves.map(curve => List.filled_by(curve.size, t => curve[t].mul(whole_weights[t])))

  var matrix = constraints.map(constraint => {
    Constraint { start, end, total, fraction } = constraint
    target = Integer.from_int(total).shl(doublings).sub(sum_of(whole_offsets[start..end]))
    Fraction { ..fraction, numerator: fraction.numerator.shl(doublings) }.added_to(
      shapes.map(shape => sum_of(shape[start..end])) + [target]
    )
  })

  // The bends have to cancel out, since the end is as free as the start.
  bends = constraints.map(constraint => sum_of(whole_weights[constraint.start..constraint.end]))
  matrix.push(bends + [Integer.from_int(0), Integer.from_int(0)])

  // This leaves the same number all along the diagonal.
  eliminate(edit matrix)
  determinant = matrix[0][0]
  numerators = List.filled_by(weights.size, t => {
    terms = List.filled_by(shapes.size, at => shapes[at][t].mul(matrix[at][shapes.size]))
    sum_of(terms).add(whole_offsets[t].mul(determinant)).mul_int(determinant.sign())
  })

  ExactPath { numerators, denominator: determinant.abs().shl(doublings) }
}

// The values in start..end have to be at least the floor, and at most the ceiling.
pub data Band { start: Int, end: Int, floor: Int?, ceiling: Int? }

// Returns the bound that a step's value is beyond, if any.
pub fn Band.passed_by(self, path: ExactPath, step: Int) -> Int? {
  if not (@start <= step < @end) { return none }
  if @floor is some(floor) and path.compare(step, floor) < 0 { return floor }
  if @ceiling is some(ceiling) and path.compare(step, ceiling) > 0 { return ceiling }
  none
}

fn ExactPath.compare(self, step: Int, value: Int) -> Int {
  @numerators[step].compare(@denominator.mul_int(value))
}

// Returns the best path inside the band. It tries holding steps at the bounds that they pass, in
// every order, until it finds a path that `is_best_within` accepts.
pub fn exact_path_within(
  band: Band,
  constraints: [Constraint],
  weights: [F64],
  offsets: [F64],
) -> ExactPath {
  var waiting: List<List<(Int, Int)>> = [[]], seen = Set<List<(Int, Int)>>()
  while waiting.pop() is some(holds) {
    held = holds.map(((step, total)) => Constraint { start: step, end: step + 1, total })
    path = exact_path(constraints + held, weights, offsets)
    if is_best_within(band, path, constraints, weights, offsets) { return path }
    for step in band.start..band.end {
      bound = band.passed_by(path, step) else continue

      // A period's total already fixes the last of its steps.
      period = constraints.first_where(each => each.start <= step < each.end) else never
      free = period.end - max(period.start, band.start)
      if held.count(each => period.start <= each.start < period.end) + 1 == free { continue }
      more = (holds + [(step, bound)]).sorted()
      if not seen.has(more) {
        seen.add(more)
        waiting.push(more)
      }
    }
  }

  panic("no path is inside the band")
}

// Whether a path that meets the constraints is inside the band, and can't be improved by moving a
// little from one step to another in the same period. The measure is convex, so then it's the best.
pub fn is_best_within(
  band: Band,
  path: ExactPath,
  constraints: [Constraint],
  weights: [F64],
  offsets: [F64],
) -> Bool {
  // These are each step's r, and the cost of adding to its value, but for one positive factor.
  (whole_weights, _) = doubled_until_whole(weights)
  (whole_offsets, doublings) = doubled_until_whole(offsets)
  ratios = List.filled_by(weights.size, t => Fraction {
    numerator: path.numerators[t].shl(doublings).sub(whole_offsets[t].mul(path.denominator)),
    denominator: whole_weights[t],
  })

  costs = List.filled_by(weights.size, t => {
    rise = ratios[t].minus(ratios[max(t - 1, 0)])
    bend = rise.minus(ratios[min(t + 1, ratios.size - 1)].minus(ratios[t]))
    Fraction { ..bend, denominator: bend.denominator.mul(whole_weights[t]) }
  })

  for period in constraints {
    for from in max(period.start, band.start)..period.end {
      if band.passed_by(path, from) is not none { return false }
      if band.floor is some(floor) and path.compare(from, floor) == 0 { continue }
      for to in max(period.start, band.start)..period.end {
        if band.ceiling is some(ceiling) and path.compare(to, ceiling) == 0 { continue }
        if costs[to].minus(costs[from]).numerator.sign() < 0 { return false }
      }
    }
  }

  true
}

fn Fraction.minus(self, other: Fraction) -> Fraction {
  Fraction {
    numerator: @numerator.mul(other.denominator).sub(other.numerator.mul(@denominator)),
    denominator: @denominator.mul(other.denominator),
  }
}

// Returns how far `value` is below what a step would get, if r were the same there and all through
// a constraint, and met its total.
pub fn steady_gap(
  guide: Constraint,
  step: Int,
  value: Int,
  weights: [F64],
  offsets: [F64],
) -> Fraction {
  (whole_weights, _) = doubled_until_whole(weights)
  (whole_offsets, doublings) = doubled_until_whole(offsets)
  weight = sum_of(whole_weights[guide.start..guide.end])
  rest =
    Integer.from_int(guide.total).shl(doublings).sub(sum_of(whole_offsets[guide.start..guide.end]))
  lead = whole_offsets[step].sub(Integer.from_int(value).shl(doublings))
  Fraction {
    numerator: rest.mul(whole_weights[step]).add(lead.mul(weight)),
    denominator: weight.shl(doublings),
  }
}

// Whether the open steps' shares add up to more than 7/4 of the sum of their squares. A share is
// the sum of the readings from a step on, over the sum of them all.
pub fn starts_afresh(open_readings: [F64]) -> Bool {
  (readings, _) = doubled_until_whole(open_readings)
  onward = List.filled_by(readings.size, at => sum_of(readings[at..]))
  shares = sum_of(onward.map(sum => sum.mul(onward[0])))
  squares = sum_of(onward.map(sum => sum.mul(sum)))
  shares.mul_int(4).compare(squares.mul_int(7)) > 0
}

// Returns the curve that starts level at 0, and bends by the weight at each of a constraint's
// steps.
fn curve_of(constraint: Constraint, weights: [Integer]) -> List<Integer> {
  var curve = List<Integer>(), height = Integer.from_int(0), slope = Integer.from_int(0)
  for t, weight in weights {
    curve.push(height)
    if constraint.start <= t < constraint.end { slope = slope.add(weight) }
    height = height.add(slope)
  }

  curve
}

// Returns the numbers times a power of 2 that makes them all whole, and that power's exponent.
fn doubled_until_whole(numbers: [F64]) -> (List<Integer>, Size) {
  fractions = numbers.filter(number => number != number.trunc())
  doublings = fractions.map(number => 53 - number.frexp().1).max() else 0
  wholes = numbers.map(number => {
    (digits, exponent) = number.frexp()
    whole(digits.ldexp(53)).shl(exponent + doublings).shr(53)
  })

  (wholes, doublings)
}

fn sum_of(numbers: [Integer]) -> Integer {
  var sum = Integer.from_int(0)
  for number in numbers { sum = sum.add(number) }
  sum
}

// Makes the matrix diagonal, apart from its last column. This is Gauss-Jordan elimination in
// Bareiss's form, where every division is exact.
fn eliminate(edit matrix: List<List<Integer>>) {
  var divisor = Integer.from_int(1)
  for at in 0..matrix.size {
    below = matrix[at..].find_where(row => not row[at].is_zero()) else panic("no single answer")
    matrix.swap(at, at + below)
    pivot_row = copy matrix[at]
    for other in 0..matrix.size {
      if other == at { continue }
      row = copy matrix[other]
      matrix[other] = List.filled_by(row.size, column => {
        cross = row[column].mul(pivot_row[at]).sub(row[at].mul(pivot_row[column]))
        cross.div_rem_floor(divisor)?.quotient else never
      })
    }

    divisor = pivot_row[at]
  }
}

fn whole(number: F64) -> Integer {
  require number == number.trunc()

  Integer.from_float(number) else panic("the number isn't finite")
}

test "the model solves a case that was worked by hand" {
  constraints = [
    Constraint { start: 0, end: 2, total: 0 },
    Constraint { start: 2, end: 4, total: 12 },
  ]

  expect best_path(constraints, [1.0; 4], [0.0; 4]) == [-1.0, 1.0, 5.0, 7.0]
  expect exact_path(constraints, [1.0; 4], [0.0; 4]).floats() == [-1.0, 1.0, 5.0, 7.0]
}

test "the model takes fractions" {
  constraints = [Constraint { start: 0, end: 2, total: 7 }]
  expect exact_path(constraints, [0.25, 1.5], [0.0; 2]).floats() == [1.0, 6.0]
  expect exact_path(constraints, [1.0; 2], [-0.25, 1.5]).floats() == [2.625, 4.375]
}

test "the model takes a total that isn't whole" {
  half = Fraction { numerator: Integer.from_int(1), denominator: Integer.from_int(2) }
  constraints = [Constraint { start: 0, end: 2, total: 7, fraction: half }]
  expect best_path(constraints, [1.0, 2.0], [3.0, 0.0]) == [4.5, 3.0]
  expect exact_path(constraints, [1.0; 2], [-0.25, 1.5]).floats() == [2.875, 4.625]
}

test "the model keeps inside a band, in a case that was worked by hand" {
  constraints = [
    Constraint { start: 0, end: 2, total: 0 },
    Constraint { start: 2, end: 4, total: 12 },
  ]

  from_zero = Band { start: 0, end: 4, floor: 0, ceiling: none }
  expect exact_path_within(from_zero, constraints, [1.0; 4], [0.0; 4]).floats()
    == [0.0, 0.0, 4.8, 7.2]
  expect exact_path_within(Band { ..from_zero, ceiling: 7 }, constraints, [1.0; 4], [0.0; 4])
      .floats()
    == [0.0, 0.0, 5.0, 7.0]
}
