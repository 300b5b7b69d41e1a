// Where the periods and the frozen values lie among the steps.

// The period at this index has the steps in start..end, and this whole total.
pub data PlacedPeriod { index: Size, start: Size, end: Size, total: Int } where start < end

pub fn PlacedPeriod.length(self) -> Size { @end - @start }

// Returns those of the frozen values that are in the period.
pub fn frozen_in(period: PlacedPeriod, frozen: [Int]) -> [Int] {
  frozen[min(period.start, frozen.size)..min(period.end, frozen.size)]
}
