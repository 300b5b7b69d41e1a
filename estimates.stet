// Numbers that come with their float error. The error lets rounding see a tie, and lets a steady
// value's gap of exactly 1 be told from a smaller one.

// A number, and an estimate of how far floats may have put it from the exact one.
pub data Estimate { value: F64, error: F64 }

// The error that a few float operations leave, for each unit of a number's size.
pub const noise = 2.0 * F64.epsilon()

pub fn Estimate.with_noise(value: F64) -> Estimate {
  Estimate { value, error: noise * value.abs() }
}

// Errors are cautious, so with huge numbers they'd put almost any decision in doubt.
const max_allowance = 0.0625

// Returns how much of an error a decision allows for.
pub fn allowance_for(error: F64) -> F64 {
  if 0.0 <= error <= max_allowance { error } else { max_allowance }
}
