test "a value goes to the nearest multiple, and a tie goes away from zero" {
  sign = each(1, -1)
  expect [0, 4, 5, 10, 14, 15, 16].map(value => nearest(sign * value, 10))
    == [0, 0, 10, 10, 10, 20, 20].map(value => some(sign * value))
  expect nearest(sign * 7, 5) == sign * 5 and nearest(sign * 8, 5) == sign * 10
}

test "a multiple may equal a bound, and one beyond it gives way to the next" {
  expect nearest(25, 10, Bounds { ceiling: 30 }) == 30
  expect nearest(25, 10, Bounds { ceiling: 29 }) == 20
  expect nearest(3, 10, Bounds { floor: 0 }) == 0
  expect nearest(3, 10, Bounds { floor: 1 }) == 10
}

test "a value stays as it is if the bounds have no multiple between them" {
  value = each(11..=19)
  expect nearest(value, 10, Bounds { floor: 11, ceiling: 19 }) == value
}

test "small values get what a search of all the multiples finds" {
  grain = each(1..=6)
  gaps = [none, some(0), some(1), some(2), some(3), some(5)]
  (under, over) = (each(gaps), each(gaps))
  for value in -13..=13 {
    bounds = Bounds { floor: under.map(gap => value - gap), ceiling: over.map(gap => value + gap) }
    inside = List.filled_by(41, at => (at - 20) * grain).filter(multiple => {
      (bounds.floor else multiple) <= multiple <= (bounds.ceiling else multiple)
    })

    best = inside.min_by(multiple => ((multiple - value).abs(), -multiple.abs())) else value
    expect nearest(value, grain, bounds) == best
  }
}

test "a multiple that doesn't fit in an Int is refused, unless a bound rules it out" {
  (least, most) = (Int.min_value(), Int.max_value())
  expect nearest(most, 2) is none and nearest(least, 10) is none
  expect nearest(most, 2, Bounds { ceiling: most }) == most - 1
  expect nearest(least, 10, Bounds { floor: least }) == least + 8

  // The floor leaves only multiples that are too large.
  expect nearest(most, 100) == most - 7 and nearest(most, 100, Bounds { floor: most }) is none
}

test "a multiple may be at either end of Int's range" {
  (least, most) = (Int.min_value(), Int.max_value())
  expect nearest(least, 1) == least and nearest(least + 1, 2) == least
  expect nearest(least, most) == -most
  expect nearest(most / 2, most) == 0 and nearest(most / 2 + 1, most) == most
}
