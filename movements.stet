// Measures an additive indicator's rises and falls.
//
// Each span's movements are measured from its own level, which is its smallest reading. Any larger
// level, or one for the whole indicator, could swamp both them and the span's total.

import ./decimals
import ./paths { Span, fit_in }

pub data Movements {
  // For each step, its reading less its span's level.
  offsets: List<F64>,
  // For each span, its level less that of the span before it.
  rises: List<F64>,
  // For each step, what its offset and any rise there lost as the readings became floats.
  reading_errors: List<F64>,
  last_level: F64,
}

pub fn measure(spans: [Span], indicator: [F64]) -> Movements {
  proved require fit_in(spans, indicator.size)
  claim result.offsets.size == result.reading_errors.size == indicator.size
  claim result.rises.size == spans.size

  var offsets = List.filled(indicator.size, 0.0), rises = List.filled(spans.size, 0.0)
  var reading_errors = List.filled(indicator.size, 0.0), last_level = 0.0
  for at, span in spans {
    level = indicator[span.start..span.end].min_by(value => value.abs()) else never
    for step in span.start..span.end {
      movement = decimals.difference(indicator[step], level)
      offsets[step] = movement.value
      reading_errors[step] = movement.error
    }

    if at > 0 {
      rise = decimals.difference(level, last_level)
      rises[at] = rise.value
      reading_errors[span.start] += rise.error
    }

    last_level = level
  }

  Movements { offsets, rises, reading_errors, last_level }
}
