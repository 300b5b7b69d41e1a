// Denton's problem, in the one form that both solvers take for every method.
//
// Each value is an offset, plus a weight times a ratio. The values have to meet the spans' totals,
// and the ratios should change as little as they can from step to step, in the least-squares sense.
// The weights are passed beside it as a function, since each solver makes its own list of them.

import ./bounds { FloatBounds }
import ./paths { Span, fit_in }

pub data Problem {
  // The number of steps, including those outside the spans.
  size: Size,
  spans: [Span],
  // One for each step, or none if they're all 0.
  offsets: [F64]? = none,
  // A span's rise is a jump in the ratio at its start that doesn't count as a change. There's one
  // for each span, or none if they're all 0.
  rises: [F64]? = none,
  // They have to leave each total within reach.
  bounds: FloatBounds = FloatBounds {},
  // Whether the first span is a frozen step, which may be outside the bounds.
  carries_on: Bool = false,
}

pub spec fn Problem.is_sound(self) -> Bool {
  fit_in(@spans, @size)
    and (if @offsets is some(offsets) { offsets.size == @size })
    and (if @rises is some(rises) { rises.size == @spans.size })
}

pub fn Problem.offset(self, step: Size) -> F64 {
  proved require @is_sound() and step < @size

  if @offsets is some(offsets) { offsets[step] } else { 0.0 }
}

pub fn Problem.rise(self, at: Size) -> F64 {
  proved require @is_sound() and at < @spans.size

  if @rises is some(rises) { rises[at] } else { 0.0 }
}

// Returns the position of the first span that the bounds apply to.
pub fn Problem.first_open(self) -> Size {
  if @carries_on { 1 } else { 0 }
}

// The spans cover the steps in start()..end().
pub fn Problem.start(self) -> Size { @spans.first()?.start else 0 }

pub fn Problem.end(self) -> Size { @spans.last()?.end else 0 }
