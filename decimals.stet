// Finds the difference between two readings that were written in decimals.
//
// A reading is rounded as it becomes a float, by an amount that goes with its size. So 64.1 - 63.1
// is 0.9999999999999929 in floats, which is far more error than a number of that size should have.

import ./estimates { Estimate }

// No two decimals of up to 15 digits become the same float, so those can be got back.
const digit_limit = 1e15
const scales: List<F64> = List.filled_by(15, at => F64(Int(10).pow(15 - at)))

// Returns `reading - other`. The error is just what the readings lost as they became floats, and
// leaves out the rounding of the difference itself.
pub fn difference(reading: F64, other: F64) -> Estimate {
  error = error_in(reading) + error_in(other)
  if error > 0.0 and short_difference(reading, other) is some(value) {
    return Estimate { value, error: 0.0 }
  }

  Estimate { value: reading - other, error }
}

// Returns the float that's nearest to the decimals' own difference, if the readings are equal, or
// have up to 15 digits when they're written to the same number of places.
pub fn short_difference(reading: F64, other: F64) -> F64? {
  if reading == other { return 0.0 }
  larger = max(reading.abs(), other.abs())
  scale = try scales.first_where(each => larger * each < digit_limit)
  (try in_units(reading, scale) - try in_units(other, scale)) / scale
}

// Returns the reading as a whole number of 1/scale, if it is one.
fn in_units(reading: F64, scale: F64) -> F64? {
  units = (reading * scale).round()
  if units / scale == reading { units } else { none }
}

// A whole reading is taken to be exact.
pub fn error_in(reading: F64) -> F64 {
  if reading == reading.trunc() { 0.0 } else { F64.epsilon() * reading.abs() }
}
