// A floor and a ceiling. `Bounds` has them in whole numbers, for all that has to be exact.
// `FloatBounds` has them in floats, for finding the unrounded path.

// A value may equal either bound.
pub data Bounds { floor: Int? = none, ceiling: Int? = none }
  where not (floor is some(least) and ceiling is some(most) and least > most)

pub spec fn Bounds.allow(self, value: Int) -> Bool { @allow_sum(value, 1) }

pub spec fn Bounds.allow_all(self, values: [Int]) -> Bool {
  every value in values { @allow(value) }
}

// Whether this many values inside the bounds can add up to `sum`.
pub spec fn Bounds.allow_sum(self, sum: Int, count: Int) -> Bool {
  (if @floor is some(least) { least * count <= sum })
    and (if @ceiling is some(most) { sum <= most * count })
}

// Whether the number is below the floor or above the ceiling.
pub fn Bounds.exclude(self, number: i128) -> Bool {
  (@floor is some(least) and number < least) or (@ceiling is some(most) and number > most)
}

// Returns the nearest number inside the bounds, or none if that doesn't fit in an Int.
pub fn Bounds.cut(self, number: i128) -> Int? {
  claim if result is some(value) { @allow(value) }

  if @floor is some(least) and number < least { return least }
  if @ceiling is some(most) and number > most { return most }
  Int.of(number)
}

// The same, for a float that's whole. Returns none for a NaN.
pub fn Bounds.cut_whole(self, whole: F64) -> Int? {
  claim if result is some(value) { @allow(value) }

  if whole.to_int() is some(number) { return @cut(number) }
  if whole > 0.0 { @ceiling } else if whole < 0.0 { @floor } else { none }
}

// A bound that wasn't given is infinite.
pub data FloatBounds { floor: F64 = -F64.infinity(), ceiling: F64 = F64.infinity() }

// A bound that no float equals is moved outward. So a total that's within reach stays so, and a
// value that's held at the float is later cut to just the bound.
pub fn Bounds.in_floats(self) -> FloatBounds {
  FloatBounds {
    floor: @floor.map(least => float_toward(least, -F64.infinity())) else -F64.infinity(),
    ceiling: @ceiling.map(most => float_toward(most, F64.infinity())) else F64.infinity(),
  }
}

fn float_toward(number: Int, side: F64) -> F64 {
  nearest = F64(number)
  back = nearest.to_int().map(whole => i128(whole)) else i128(Int.max_value()) + 1
  falls_short = if side > 0.0 { back < number } else { back > number }
  if falls_short { nearest.nextafter(side) } else { nearest }
}
