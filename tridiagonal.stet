// Solves symmetric tridiagonal systems of equations, in linear time.

// One equation. `next` is the coefficient of the following unknown, and so by symmetry it's also
// the coefficient of this unknown in the following equation. The last row's is ignored.
pub data Row { diagonal: F64, next: F64, target: F64 }

// This is the Thomas algorithm. It doesn't pivot, so the matrix has to be positive definite.
pub fn solve(take rows: List<Row>) -> List<F64> {
  claim result.size == rows.size

  for at in 1..rows.size {
    above = rows[at - 1]
    factor = above.next / above.diagonal
    rows[at].diagonal -= factor * above.next
    rows[at].target -= factor * above.target
  }

  var unknowns = List.filled(rows.size, 0.0)
  for at, row in reverse rows {
    coupled = if at + 1 < rows.size { row.next * unknowns[at + 1] } else { 0.0 }
    unknowns[at] = (row.target - coupled) / row.diagonal
  }

  unknowns
}
