// The unrounded path, where it starts, and the sums that it has to meet.

import ./estimates { Estimate }
import ./scaling { Ratio }

// The steps in start..end, whose values have to add up to total. A list of spans has no gaps. The
// path is 0 before the first one, whatever the indicator is there.
pub data Span { start: Size, end: Size, total: F64 } where start < end

// The last frozen step, and the value that a path carries on from there.
pub data Start {
  step: Size,
  value: F64,
  // What an additive steady value may have lost as its readings became floats.
  error: F64 = 0.0,
  // The ratio that gave a proportional steady value, which may be too tiny to get it back from.
  ratio: Ratio? = none,
}

// The unrounded values, and an estimate of how far floats may have put each from the exact one.
pub data FloatPath { values: List<F64>, errors: List<F64> } where values.size == errors.size

pub fn FloatPath.set(edit self, step: Size, estimate: Estimate) {
  require step < @values.size

  @values[step] = estimate.value
  @errors[step] = estimate.error
}

// A path that's been found up to `end`, where the provisional steps begin. `latest` says how it
// stands to the indicator just before that.
pub data FirmPath<Latest> { path: FloatPath, end: Size, latest: Latest }

pub spec fn fit_in(spans: [Span], size: Int) -> Bool {
  every span in spans { span.end <= size }
}
