// Works out the steps that each period covers.

part of denton

import ../timeline { PlacedPeriod, frozen_in }

// Goes through the periods in order. It doesn't make a list, since there may be one for each step.
fn placed(periods: [Period]) -> Placing {
  proved require none_empty(periods) and steps_in(periods) <= Size.max_items()

  Placing { periods, index: 0, start: 0 }
}

// The next period is the one at `index`, and its first step is `start`.
type Placing { periods: [Period], index: Size, start: Size }
  claim none_empty(@periods) and steps_in(@periods) <= Size.max_items()
  claim @index <= @periods.size and @start == steps_in(@periods[..@index])

Placing is Iterator {
  fn next(edit self) -> PlacedPeriod? {
    Period { length, total } = try @periods.get(@index)
    period = PlacedPeriod { index: @index, start: @start, end: @start + length, total }
    @index += 1
    @start = period.end
    period
  }
}
