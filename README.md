# denton
A Stet package that turns coarse totals, such as bills or quarterly accounts, into a smooth daily or monthly series of whole numbers. It uses Denton benchmarking (first differences, with Cholette's free start) to follow an optional indicator with no jumps at the boundaries, and then rounds within each period.

Add it to a project with `stet add PATH/TO/THIS/FOLDER local/denton`.

```stet
import local/denton { Period }

fn main() {
  // Two bills, for 3 days and for 2, and then 2 days that haven't been billed yet.
  bills = [Period { length: 3, total: 300 }, Period { length: 2, total: 260 }]
  cold = [9.0, 10.0, 12.0, 11.0, 10.0, 8.0, 9.0]
  series = denton.spread(bills, cold, frozen: [84], unfinished: 2)

  Console.print("{series.method}")  // This is where a fallback is reported.
  for day, value in series.values { Console.print("{value} {series.statuses[day].name}") }
}
```
```text
proportional adjustment
84 frozen
94 benchmarked
122 benchmarked
132 benchmarked
128 benchmarked
103 provisional
115 provisional
```
demo/main.stet starts from dated bills, and publishes twice. Build it with `stet build demo/main.stet -o tmp/demo`.

## What to pass to `spread`
Time is counted in steps, such as days or months, from 0 at the start of the first period.

| Argument | Default | Meaning |
|-|-|-|
| `periods` | | Each has a `length` in steps and a whole-number `total`, and begins where the last one ended. Use a smaller unit, such as cents, for finer figures. |
| `indicator` | none | A finite number for every step, including frozen and unfinished ones. With none, the series is as level as it can be. |
| `adjustment` | `:proportional` | `:proportional` preserves the indicator's rates of growth. `:additive` preserves its rises and falls. |
| `frozen` | `[]` | The values that have been published, from step 0 on. They may end partway through a period. |
| `unfinished` | 0 | The number of steps after the last period. They keep the latest ratio to the indicator, or the latest difference from it. |

## What comes back
- `values` has an Int for each step. **Values can be negative,** even if every input is positive, where a very small total sits beside a large one.
- `statuses` says whether each is `:frozen`, `:benchmarked` or `:provisional`. Later totals can reshape benchmarked values, so once you've published `firm_values()`, which leaves out the provisional ones, pass them as `frozen`.
- `method` is `:no_indicator`, `:proportional`, `:additive` or `:additive_fallback(step)`. The last means that the indicator is zero or negative at that step, so additive adjustment was used for the whole series. **Additive adjustment takes the indicator to be in the totals' units,** so scale one that may fall back.

Or it fails with a `Refusal`, which prints as a sentence:

| Refusal | Cause |
|-|-|
| `:contradicted(period, total, frozen_sum)` | The period is wholly frozen, and adds up to something other than its total. |
| `:empty_period(period)`, `:negative_unfinished`, `:too_many_steps` | A length is impossible. |
| `:indicator_size(expected, found)`, `:too_many_frozen(steps, frozen)` | A list doesn't fit the series. |
| `:indicator_not_finite(step)` | The indicator has a NaN or an infinity. |
| `:no_level` | There's an unfinished period, with no total or frozen value before it. |
| `:out_of_range` | A value doesn't fit in an Int, or the indicator spans so many orders of magnitude (nearly 300) that floats overflow. |

Time and memory are linear. Ten million steps in 30-step periods take about 0.3 s. Nothing limits the number of steps but memory, so check lengths that come from strangers.

## What's proved
For every input:
- The series has a value for each step, and each period's values add up exactly to its total. So all that's before the unfinished period adds up to all of the totals.
- The series begins with the frozen values, unchanged.
- A total is refused if its period is wholly frozen and adds up to something else, and a `:contradicted` refusal gives a period that really does, with its true figures.
- Proportional adjustment is used exactly when it's asked for and the indicator is positive throughout. A fallback is reported, with the first step that caused it.
- Exactly the values that were passed as frozen are marked frozen, and exactly the unfinished period's other values are marked provisional. `firm_values()` returns all but the provisional ones.
- Input that's well formed and has no contradiction is never refused, except as `:out_of_range`.
- No input causes a panic, short of running out of memory.

## What's only tested
- That the path is the best one. It's compared with an exact solution of the textbook equations, on generated series of up to 12 steps, and with known answers for long ones.
- That rounding leaves each value within 1 of that path, and each running sum within a half. The path is found in floats, so this holds up to an error of about 1 part in 10¹³ of the values' sum (or of an additive indicator's range, if that's larger). The totals are exact at any size.
- That `:out_of_range` is kept for numbers that are too large, and that malformed input gets the refusal that the table gives.
