// Denton's problem as a textbook states it, solved slowly in exact arithmetic. It shares nothing
// with the package's code.

import big { Integer }

// The values in start..end have to add up to total.
pub data Constraint { start: Int, end: Int, total: Int }

// Each value is offset + weight * r. This minimizes the sum of (r[t] - r[t - 1])², by solving the
// Lagrange conditions, which have an unknown for each step and for each constraint. The weights and
// offsets have to be whole numbers.
pub fn best_path(constraints: [Constraint], weights: [F64], offsets: [F64]) -> List<F64> {
  steps = weights.size
  size = steps + constraints.size
  var matrix = List.filled(size, List.filled(size + 1, Integer.from_int(0)))
  for t in 1..steps {
    for (row, column, amount) in [(t, t, 1), (t - 1, t - 1, 1), (t, t - 1, -1), (t - 1, t, -1)] {
      matrix[row][column] = matrix[row][column].add_int(amount)
    }
  }

  for at, constraint in constraints {
    var target = Integer.from_int(constraint.total)
    for t in constraint.start..constraint.end {
      matrix[steps + at][t] = whole(weights[t])
      matrix[t][steps + at] = whole(weights[t])
      target = target.sub(whole(offsets[t]))
    }

    matrix[steps + at][size] = target
  }

  eliminate(edit matrix)
  List.filled_by(steps, t => {
    denominator = matrix[t][t]
    numerator = whole(weights[t]).mul(matrix[t][size]).add(whole(offsets[t]).mul(denominator))
    numerator.divide_to_float(denominator) else panic("the value is too large for a float")
  })
}

// Makes the matrix diagonal, apart from its last column. This is Gauss-Jordan elimination in
// Bareiss's form, where every division is exact.
fn eliminate(edit matrix: List<List<Integer>>) {
  var divisor = Integer.from_int(1)
  for at in 0..matrix.size {
    below = matrix[at..].find_where(row => not row[at].is_zero()) else panic("no single answer")
    matrix.swap(at, at + below)
    pivot_row = copy matrix[at]
    for other in 0..matrix.size {
      if other == at { continue }
      row = copy matrix[other]
      matrix[other] = List.filled_by(row.size, column => {
        cross = row[column].mul(pivot_row[at]).sub(row[at].mul(pivot_row[column]))
        cross.div_rem_floor(divisor)?.quotient else never
      })
    }

    divisor = pivot_row[at]
  }
}

fn whole(number: F64) -> Integer {
  require number == number.trunc()

  Integer.from_float(number) else panic("the number isn't finite")
}

test "the model solves a case that was worked by hand" {
  constraints = [
    Constraint { start: 0, end: 2, total: 0 },
    Constraint { start: 2, end: 4, total: 12 },
  ]

  expect best_path(constraints, [1.0; 4], [0.0; 4]) == [-1.0, 1.0, 5.0, 7.0]
}
