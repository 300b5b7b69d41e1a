// Where the periods and the frozen values lie among the steps.

// The period at this index has the steps in start..end, and this whole total.
pub data PlacedPeriod { index: Size, start: Size, end: Size, total: Int } where start < end

pub fn PlacedPeriod.length(self) -> Size { @end - @start }

// Returns those of the frozen values that are in the period.
pub fn frozen_in(period: PlacedPeriod, frozen: [Int]) -> [Int] {
  frozen[min(period.start, frozen.size)..min(period.end, frozen.size)]
}

// The published values, and the last one's guide period. That's the period that it's in, or the
// last period if it's in the unfinished one. There's none if nothing is frozen, or with no periods.
pub data History { frozen: [Int], guide: PlacedPeriod? }

pub spec fn History.fits_in(self, size: Int) -> Bool {
  @frozen.size <= size and if @guide is some(period) { period.end <= size }
}
