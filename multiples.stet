// Turns whole numbers into round ones, which are the multiples of a grain. It's exact at any size.

import ./bounds { Bounds }

// Returns the multiple of the grain that's nearest to the value, of those inside the bounds. A tie
// goes away from zero. Returns the value itself if there's no multiple inside them, and none if the
// nearest doesn't fit in an Int.
pub fn nearest(value: Int, grain: Int, bounds: Bounds = Bounds {}) -> Int? {
  proved require grain >= 1 and bounds.allow(value)

  inward = i128(value - value % grain)
  outward = if value < 0 { inward - grain } else { inward + grain }
  goes_out = (outward - value).abs() <= (value - inward).abs()
  (nearer, farther) = if goes_out { (outward, inward) } else { (inward, outward) }
  if not bounds.exclude(nearer) { return Int.of(nearer) }
  if not bounds.exclude(farther) { return Int.of(farther) }
  value
}
