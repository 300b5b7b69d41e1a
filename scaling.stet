// Keeps proportional adjustment within a float's range, whatever size the readings are.
//
// Only the readings' proportions matter. But a sum of huge ones overflows, and the square of a tiny
// one underflows. So they're measured against a power of 2, which changes none of their digits.

// Measures readings in units of 2^power.
pub type Scale { power: Power }
type Power = Int where -1100 <= it <= 1100

// Returns the scale that puts the largest reading, if there is one, between a half and 1.
pub fn Scale.suiting(readings: [F64]) -> Scale {
  largest = readings.max() else return Scale { power: 0 }
  Scale { power: largest.frexp().1 }
}

pub fn Scale.measure(self, reading: F64) -> F64 { reading.ldexp(-@power) }

// A ratio to the indicator, as the value for a reading that the scale measures as 1. With extreme
// readings, a plain ratio could overflow, and a step's value could be too tiny to get it back from.
pub data Ratio { value: F64, scale: Scale }

// The reading may be of any size, however far that is from the scale.
pub fn Ratio.times(self, reading: F64) -> F64 {
  (fraction, power) = reading.frexp()
  (@value * fraction).ldexp(power - @scale.power)
}

pub fn Ratio.on_scale(self, scale: Scale) -> F64 { @value.ldexp(scale.power - @scale.power) }
