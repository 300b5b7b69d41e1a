// Pulls a string tight through a row of gates, by the funnel algorithm, in linear time.
//
// Of all the ways through the gates, the taut string's also has the least sum of squared changes.
// So it's the smallest correction that brings a path between two limits.

// At this position, the string's height has to be from low to high. Either may be infinite.
pub data Gate { position: F64, low: F64, high: F64 }

pub type Side = low | high

// The string's height at a gate, and the side of the gate that bends it, if either does.
pub data Crossing { height: F64, bent_by: Side? }

// The positions have to rise. The first and last gates hold the string's ends, so each of those has
// to have its low equal to its high.
pub fn pull(gates: [Gate]) -> List<Crossing> {
  claim result.size == gates.size

  first = gates.first() else return []
  start = Corner { position: first.position, height: first.low, side: :low }
  var funnel = Funnel { settled: [], apex: start, lows: Deque(), highs: Deque() }
  for Gate { position, low, high } in gates[1..] {
    if low.is_finite() { funnel.pass(Corner { position, height: low, side: :low }) }
    if high.is_finite() { funnel.pass(Corner { position, height: high, side: :high }) }
  }

  // Both chains now run straight from the apex to the end.
  var corners = funnel.settled + [funnel.apex]
  for corner in funnel.lows { corners.push(corner) }
  crossings(gates, corners)
}

// One end of a gate.
data Corner { position: F64, height: F64, side: Side }

// The string is known as far as the apex. From there, `lows` is its way to the latest gate's low
// end, and `highs` is its way to the high one.
data Funnel { settled: List<Corner>, apex: Corner, lows: Deque<Corner>, highs: Deque<Corner> }

fn Funnel.pass(edit self, corner: Corner) {
  if corner.side is :low {
    extend(edit @lows, edit @highs, edit @apex, edit @settled, corner)
  } else {
    extend(edit @highs, edit @lows, edit @apex, edit @settled, corner)
  }
}

// Adds a corner to the chain on its own side. If the other chain is in the way, the string has to
// go around that, whatever comes later.
fn extend(
  edit own: Deque<Corner>,
  edit other: Deque<Corner>,
  edit apex: Corner,
  edit settled: List<Corner>,
  corner: Corner,
) {
  while own.last() is some(last) {
    if last.blocks(own.get(own.size - 2) else apex, corner) { break }
    own.pop_back()
  }

  while own.is_empty() and other.first() is some(next) and next.blocks(apex, corner) {
    settled.push(replace(edit apex, next))
    other.pop_front()
  }

  own.push_back(corner)
}

// Whether a straight line between two other corners passes on the wrong side of this one.
fn Corner.blocks(self, from: Corner, to: Corner) -> Bool {
  own = (@height - from.height) * (to.position - from.position)
  line = (to.height - from.height) * (@position - from.position)
  if @side is :low { own > line } else { own < line }
}

// Joins the corners with straight lines.
fn crossings(gates: [Gate], corners: [Corner]) -> List<Crossing> {
  require not corners.is_empty()
  claim result.size == gates.size

  var found = List<Crossing>(), at = 0
  found.reserve(gates.size)
  for gate in gates {
    if at + 1 < corners.size and corners[at + 1].position <= gate.position { at += 1 }
    from = corners[at]
    to = corners[min(at + 1, corners.size - 1)]
    if gate.position == from.position {
      bends = 0 < at < corners.size - 1
      found.push(Crossing { height: from.height, bent_by: if bends { from.side } else { none } })
    } else {
      share = (gate.position - from.position) / (to.position - from.position)
      found.push(Crossing {
        height: from.height + share * (to.height - from.height),
        bent_by: none,
      })
    }
  }

  found
}
