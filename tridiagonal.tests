expect solve([]).is_empty()
expect solve([Row { diagonal: 4.0, next: 9.0, target: 2.0 }]) == [0.5]

test "it finds the unknowns that the targets were made from" (drawn: List<(i8, i8)>) {
  unknowns = drawn.map(((unknown, _)) => F64(unknown))

  // These are about the diagonals that periods from a few steps to over a year of days give. Each
  // outweighs the rest of its row, which makes the matrix positive definite.
  diagonal = each(2.0, 5.0, 20.0, 60.0, 300.0)
  couplings = drawn.map(((_, coupling)) => F64(coupling) * diagonal / 300.0)
  rows = List.filled_by(drawn.size, at => {
    var target = diagonal * unknowns[at]
    if at > 0 { target += couplings[at - 1] * unknowns[at - 1] }
    if at + 1 < drawn.size { target += couplings[at] * unknowns[at + 1] }
    Row { diagonal, next: couplings[at], target }
  })

  for at, found in solve(rows) { expect found.is_near(unknowns[at], 1e-10) }
}
