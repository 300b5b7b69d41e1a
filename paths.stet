// The unrounded path, and the sums that it has to meet.

import ./estimates { Estimate }

// The steps in start..end, whose values have to add up to total. A list of spans has no gaps. The
// path is 0 before the first, whatever the indicator is there. The list may stop short of the last
// step, and the ratio stays as it was from there on.
pub data Span { start: Size, end: Size, total: F64 } where start < end

// The unrounded values, and an estimate of how far floats may have put each from the exact one.
pub data FloatPath { values: List<F64>, errors: List<F64> } where values.size == errors.size

pub fn FloatPath.set(edit self, step: Size, estimate: Estimate) {
  require step < @values.size

  @values[step] = estimate.value
  @errors[step] = estimate.error
}

pub spec fn fit_in(spans: [Span], size: Int) -> Bool {
  every span in spans { span.end <= size }
}
