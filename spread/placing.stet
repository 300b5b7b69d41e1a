// Works out the steps that each period covers, and what the frozen values leave of them.

part of denton

import ../timeline { History, PlacedPeriod, frozen_in }

// Goes through the periods in order. It doesn't make a list, since there may be one for each step.
fn placed(periods: [Period]) -> Placing {
  proved require none_empty(periods) and steps_in(periods) <= Size.max_items()

  Placing { periods, index: 0, start: 0 }
}

// The next period is the one at `index`, and its first step is `start`.
type Placing { periods: [Period], index: Size, start: Size }
  claim none_empty(@periods) and steps_in(@periods) <= Size.max_items()
  claim @index <= @periods.size and @start == steps_in(@periods[..@index])

Placing is Iterator {
  fn next(edit self) -> PlacedPeriod? {
    // These show that a loop over the periods ends.
    claim @periods.size == old @periods.size
    claim if result is not none { old @index < @index <= @periods.size }

    Period { length, total } = try @periods.get(@index)
    period = PlacedPeriod { index: @index, start: @start, end: @start + length, total }
    @index += 1
    @start = period.end
    period
  }
}

fn history_of(periods: [Period], frozen: [Int]) -> History {
  proved require none_empty(periods) and steps_in(periods) <= Size.max_items()
  claim result.frozen == frozen
  claim (result.guide is none) == (frozen.is_empty() or periods.is_empty())
  claim if result.guide is some(guide) { guide.end <= steps_in(periods) }

  if frozen.is_empty() { return History { frozen, guide: none } }
  for period in placed(periods) {
    invariant _rest.periods == periods and (_rest.index < periods.size or _rest.index == 0)

    if period.end >= frozen.size or period.index + 1 == periods.size {
      return History { frozen, guide: period }
    }
  }

  History { frozen, guide: none }
}

// Returns the sums that the benchmarked steps have to meet. A period that's partly frozen is left
// with the rest of its steps, and what its published values leave of its total.
fn open_spans(periods: [Period], frozen: [Int]) -> List<Span> {
  proved require none_empty(periods) and steps_in(periods) <= Size.max_items()
  claim paths.fit_in(result, steps_in(periods))

  // This leaves room for the step that the path carries on from.
  var spans = List<Span>()
  spans.reserve(periods.size + 1)
  for period in placed(periods) {
    if period.end <= frozen.size { continue }
    rest = period.total - rounding.wide_sum(frozen_in(period, frozen))
    spans.push(Span { start: max(period.start, frozen.size), end: period.end, total: F64(rest) })
  }

  spans
}
