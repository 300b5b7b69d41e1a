// A sum of floats that's read after each term, and whose error doesn't grow with their number. A
// plain one drifts when its terms repeat, and `math.ExactSum` is too slow to read at every step.

pub type RunningSum { rounded: F64, lost: F64 }

pub fn RunningSum.new() -> RunningSum { RunningSum { rounded: 0.0, lost: 0.0 } }

// This is Knuth's two-sum, which finds exactly what an addition rounds off.
pub fn RunningSum.add(edit self, term: F64) {
  sum = @rounded + term
  added = sum - @rounded
  @lost += (@rounded - (sum - added)) + (term - added)
  @rounded = sum
}

pub fn RunningSum.value(self) -> F64 { @rounded + @lost }
