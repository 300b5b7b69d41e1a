test "a number is cut to the bound that it passes" {
  bounds = Bounds { floor: -3, ceiling: 8 }
  expect [-4, -3, 0, 8, 9].map(number => bounds.cut(number)) == [-3, -3, 0, 8, 8]
}

test "a number that's too large for an Int is cut only if there's a bound on its side" {
  widest = Bounds { floor: Int.min_value(), ceiling: Int.max_value() }
  huge = each(1e19, F64.infinity())
  expect widest.cut_whole(huge) == Int.max_value() and widest.cut_whole(-huge) == Int.min_value()
  expect Bounds { floor: 0 }.cut_whole(huge) is none
  expect Bounds { ceiling: 0 }.cut_whole(-huge) is none
  expect Bounds { floor: 0 }.cut(1 << 63) is none
  expect widest.cut_whole(F64.nan()) is none
}

test "a value that's held at a bound in floats becomes just the bound" (bound: Int) {
  below = Bounds { floor: bound }
  above = Bounds { ceiling: bound }
  expect below.cut_whole(below.in_floats().floor) == bound
  expect above.cut_whole(above.in_floats().ceiling) == bound
  expect above.in_floats().ceiling - below.in_floats().floor <= F64.epsilon() * F64(bound).abs()
}
