// Turns whole numbers into round ones, which are the multiples of a grain. It's exact at any size.

import ./bounds { Bounds }
import ./rounding { magnitude, safe_size }

// Returns the multiple of the grain that's nearest to the value, of those inside the bounds. A tie
// goes away from zero. Returns the value itself if there's no multiple inside them, and none if the
// nearest doesn't fit in an Int.
pub fn nearest(value: Int, grain: Int, bounds: Bounds = Bounds {}) -> Int? {
  proved require grain >= 1 and bounds.allow(value)
  claim if result is some(rounded) { is_nearest(rounded, value, grain, bounds) }
  claim if magnitude(value) <= safe_size { result is not none }

  inward = i128(value - value % grain)
  outward = if value < 0 { inward - grain } else { inward + grain }
  goes_out = (outward - value).abs() <= (value - inward).abs()
  (nearer, farther) = if goes_out { (outward, inward) } else { (inward, outward) }
  if not bounds.exclude(nearer) { return Int.of(nearer) }
  if not bounds.exclude(farther) { return Int.of(farther) }
  value
}

// Whether `rounded` is a multiple that no other inside the bounds beats, or else there's none
// inside them and it's the value itself.
pub spec fn is_nearest(rounded: Int, value: Int, grain: Int, bounds: Bounds) -> Bool {
  magnitude(rounded - value) < grain
    and bounds.allow(rounded)
    and (rounded % grain == 0 or rounded == value)
    and every other: Int {
      if other % grain == 0 and bounds.allow(other) and other != rounded {
        rounded % grain == 0 and beats(rounded, other, value)
      }
    }
}

// Whether `one` is nearer to the value than `other` is, or as near and farther from zero.
spec fn beats(one: Int, other: Int, value: Int) -> Bool {
  lead = magnitude(other - value) - magnitude(one - value)
  lead > 0 or (lead == 0 and magnitude(one) > magnitude(other))
}
