const endless = F64.infinity()

// The gates are a step apart, between two ends at a height of 0.
fn pull_through(openings: [(F64, F64)]) -> List<Crossing> {
  all = [(0.0, 0.0)] + openings + [(0.0, 0.0)]
  pull(List.filled_by(all.size, at => Gate { position: F64(at), low: all[at].0, high: all[at].1 }))
}

expect pull([]).is_empty()

test "a string that nothing is in the way of stays straight" {
  expect pull_through([(-1.0, 1.0), (0.0, endless), (-endless, 0.0)])
    == [Crossing { height: 0.0, bent_by: none }; 5]
}

test "a string goes over one gate's low end and under another's high end" {
  found = pull_through([(1.0, 9.0), (4.0, endless), (-9.0, 9.0), (-endless, -2.0)])
  expect found.map(crossing => crossing.height) == [0.0, 2.0, 4.0, 1.0, -2.0, 0.0]
  expect found.map(crossing => crossing.bent_by) == [none, none, :low, none, :high, none]
}

// A gate may be shut, or have no end on either side.
data Opening { middle: i8, below: Reach?, above: Reach? }
type Reach = Int where 0 <= it <= 20

test "the string goes through every gate, and bends only around their ends" (drawn: List<Opening>) {
  openings = drawn.map(opening => {
    low = F64(opening.middle) - (opening.below.map(reach => F64(reach)) else endless)
    (low, F64(opening.middle) + (opening.above.map(reach => F64(reach)) else endless))
  })

  found = pull_through(openings)
  expect found[0].height == 0.0 and found[found.size - 1].height == 0.0
  for at, (low, high) in openings {
    Crossing { height, bent_by } = found[at + 1]
    peak = 2.0 * height - found[at].height - found[at + 2].height
    expect low - 1e-9 <= height <= high + 1e-9
    match bent_by {
      none => expect peak.abs() < 1e-9
      some(:low) => expect height == low and (peak > -1e-9 or low == high)
      some(:high) => expect height == high and (peak < 1e-9 or low == high)
    }
  }
}

test "a long zigzag is followed at every gate" {
  zigzag = List.filled_by(100_000, at => if at % 2 == 0 { (1.0, 3.0) } else { (-3.0, -1.0) })
  expect pull_through(zigzag).count(crossing => crossing.bent_by is not none) == zigzag.size
}
