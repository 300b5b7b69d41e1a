# denton
A Stet package that turns coarse totals, such as bills or quarterly accounts, into a smooth daily or monthly series of whole numbers. It uses Denton benchmarking (first differences, with Cholette's free start) to follow an optional indicator with no jumps at the boundaries, and then rounds within each period.

Add it to a project with `stet add PATH/TO/THIS/FOLDER local/denton`.

```stet
import local/denton { Period }

fn main() {
  // Two bills, for 3 days and for 2, and then 2 days that haven't been billed yet.
  bills = [Period { length: 3, total: 300 }, Period { length: 2, total: 260 }]
  cold = [9.0, 10.0, 12.0, 11.0, 10.0, 8.0, 9.0]
  series = denton.spread(bills, cold, frozen: [84], unfinished: 2)

  Console.print("{series.method}")  // This is where a fallback is reported.
  for day, value in series.values { Console.print("{value} {series.statuses[day].name}") }
}
```
```text
proportional adjustment
84 frozen
94 benchmarked
122 benchmarked
132 benchmarked
128 benchmarked
103 provisional
115 provisional
```
demo/main.stet starts from dated bills, and publishes twice. Build it with `stet build demo/main.stet -o tmp/demo`.

## What to pass to `spread`
Time is counted in steps, such as days or months, from 0 at the start of the first period.

| Argument | Default | Meaning |
|-|-|-|
| `periods` | | Each has a `length` in steps and a whole-number `total`, and begins where the last one ended. Use a smaller unit, such as cents, for finer figures. |
| `indicator` | none | A finite number for every step, including frozen and unfinished ones. With none, the series is as level as it can be. |
| `adjustment` | `:proportional` | `:proportional` preserves the indicator's rates of growth. `:additive` preserves its rises and falls. |
| `frozen` | `[]` | The values that have been published, from step 0 on. They may end partway through a period. |
| `unfinished` | 0 | The number of steps after the last period. They keep the latest ratio to the indicator, or the latest difference from it. |

## What comes back
- `values` has an Int for each step. **Values can be negative,** even if every input is positive, where a very small total sits beside a large one, or beside a period whose readings are tiny for its total. So don't replace an indicator's zeros with tiny numbers to avoid a fallback.
- `statuses` says whether each is `:frozen`, `:benchmarked` or `:provisional`. Later totals can reshape benchmarked values, so once you've published `firm_values()`, which leaves out the provisional ones, pass them as `frozen`. **The series carries on from the last frozen value as if it were exact.** If that was rounded to 0, what follows starts from 0, so choose a unit in which it's well above 1.
- `method` is `:no_indicator`, `:proportional`, `:additive` or `:additive_fallback(step)`. The last means that the indicator is zero or negative at that step, so additive adjustment was used for the whole series. **Additive adjustment takes the indicator to be in the totals' units,** so scale one that may fall back.

Or it fails with a `Refusal`, which prints as a sentence:

| Refusal | Cause |
|-|-|
| `:contradicted(period, total, frozen_sum)` | The period is wholly frozen, and adds up to something other than its total. |
| `:empty_period(period)`, `:negative_unfinished`, `:too_many_steps` | A length is impossible. |
| `:indicator_size(expected, found)`, `:too_many_frozen(steps, frozen)` | A list doesn't fit the series. |
| `:indicator_not_finite(step)` | The indicator has a NaN or an infinity. |
| `:no_level` | There's an unfinished period, with no total or frozen value before it. |
| `:out_of_range` | A value doesn't fit in an Int, as far as floats can tell (see Accuracy). |

Time and memory are linear. Ten million steps in 30-step periods take about half a second. Nothing limits the number of steps but memory, so check lengths that come from strangers.

## Accuracy
The totals are exact at any size. The path is found in floats, so its error is about 1 part in 10¹³ of the values' sum, or of the sum of an additive indicator's movements if that's larger.
- **Ties.** A running sum that's within its estimated float error of a half, and at most 1/16 from it, is rounded as a tie, so its unit goes to the later step. A level period comes out just as exact fractions would give it, while its total times its length is under 10¹⁴. The estimate grows with the square root of a period's length, and passes 1 part in 10¹³ at about 10,000 steps.
- **A very wide indicator.** The error of a proportional path can be as many times larger as the largest reading is than the smallest, from the last frozen step on. An indicator that spans about 15 orders of magnitude can lose the shape within a period, where huge pulls cancel out. Beyond that, or with an additive range over 10³⁰, the error alone can cause `:out_of_range`. That's rare, until floats overflow at nearly 300 orders.

## What's proved
For every input:
- The series has a value for each step, and each period's values add up exactly to its total. So all that's before the unfinished period adds up to all of the totals.
- The series begins with the frozen values, unchanged.
- A total is refused if its period is wholly frozen and adds up to something else, and a `:contradicted` refusal gives the first period that does, with its true figures.
- Proportional adjustment is used exactly when it's asked for and the indicator is positive throughout. A fallback is reported, with the first step that caused it. That the values then follow the reported method is only tested.
- Exactly the values that were passed as frozen are marked frozen, and exactly the unfinished period's other values are marked provisional. `firm_values()` returns all but the provisional ones.
- Malformed input is refused, ahead of any contradiction, for a fault that it really has and with its true figures. `:empty_period` and `:indicator_not_finite` name the first place with that fault.
- Input that's well formed and has no contradiction is never refused, except as `:out_of_range`. That takes a NaN in the unrounded path, or else that path, the frozen values and the largest total adding up to over 4 × 10¹⁸ without their signs. This is about the path that the floats gave. That they give the right one is only tested.
- No input causes a panic, short of running out of memory.

## What's only tested
These are compared with an exact solution of the textbook equations, in big integers.
- That the path is the best one: on generated series of up to 12 steps, and of 3 to 8 uneven periods from a week to a year of days, by each method. Longer series are checked against known answers.
- That rounding leaves each value within 1 of that path, and each running sum within a half, apart from float error.
- That a tied unit goes to the later step. That relies on the estimate of float error covering the real one, which is tested on periods of up to 366 steps, with indicators that span up to 12 orders of magnitude, and on periods of up to 35,040 steps whose readings repeat.
- That one huge reading leaves each period as accurate as the size of its own values allows.
- That a series whose exact values fit in Ints isn't refused as `:out_of_range`, short of the limits under Accuracy. It's tried near an Int's limit, on extreme numbers, and on a fixed sample of very wide indicators.

It's also only tested that a refund is spread as the charge was, that only the last frozen value and its reading shape what follows, that the unfinished period's readings change no firm value except by a fallback, and that refusals and methods print the right words.
