// Additive adjustment goes by the readings' decimals, and not by the floats that they became.

import denton { Period }

test "huge readings of both signs leave a decimal tie alone" {
  periods = [Period { length: 2, total: 4 }]
  readings = [63.1, 64.1, F64.max_value(), -F64.max_value(), 64.1, 64.1]
  additive = denton.spread(periods, readings, :additive, [1], 4, floor: -9, ceiling: 9)
  expect additive.values == [1, 3, 9, -9, 2, 3] and additive.method == :additive
  fallback = denton.spread(periods, readings, :proportional, [1], 4, floor: -9, ceiling: 9)
  expect fallback.values == additive.values and fallback.method == :additive_fallback(3)
}
