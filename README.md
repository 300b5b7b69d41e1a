# denton
Bills arrive every few weeks and accounts close each quarter, but you may need a figure for every day or month. This Stet package spreads each total over its days, as whole numbers that add up to it exactly, and avoids jumps from one bill to the next.

If you have a finer series that moves in a similar way, such as how cold each day was, the figures follow it. That series is called the *indicator*. The method is Denton benchmarking.

## Spread, publish, and spread again
Add the package to your project with `stet add PATH/TO/THIS/FOLDER local/denton`. There's one function to call, which is `spread`.

```stet
import local/denton { Period }

fn main() {
  // This is the indicator, with a reading for each day.
  cold = [9.0, 10.0, 12.0, 11.0, 10.0, 8.0, 9.0, 7.0]

  // Two bills have come, for 3 days and for 2. The 2 days since then haven't been billed.
  var bills: List<Period> = [Period { length: 3, total: 300 }, Period { length: 2, total: 260 }]
  first = denton.spread(bills, cold[..7], unfinished: 2)
  Console.print("{first.values} by {first.method}")

  published = first.firm_values()
  Console.print("{published} is published")

  // The next bill covers those 2 days and one more.
  bills.push(Period { length: 3, total: 270 })
  second = denton.spread(bills, cold, frozen: published)
  Console.print("{second.values} by {second.method}")
}
```
```text
[81, 94, 125, 132, 128, 102, 115] by proportional adjustment
[81, 94, 125, 132, 128] is published
[81, 94, 125, 132, 128, 94, 100, 76] by proportional adjustment
```
1. **Spread the bills that you have.** Each is a `Period`, with a length and a total. Days that have no bill yet are `unfinished`, and their figures are *provisional*, which means that they're only a guess.
2. **Publish `firm_values()`, and keep them.** They're all of the figures but the provisional ones.
3. **When the next bill arrives, spread all of the bills again,** and pass what you've published as `frozen`. Those figures stay as they are, and the new bill replaces the guesses.

Before you rely on the figures, know these three things:
- **Figures can be negative,** even if every input is positive. Pass `floor: 0` if yours mustn't be.
- **Look at the `method`.** The figures normally follow the indicator in proportion, which is called *proportional adjustment*. If any reading is zero or negative, they follow its rises and falls instead, and `method` reports that fallback.
- **`spread` can fail with a `Refusal`,** which prints as a sentence. For example, it refuses a bill that your published figures contradict.

demo/main.stet does the same job with dated bills. Build it with `stet build demo/main.stet -o tmp/demo`.

## What's proved, and what's only tested
Stet proves these for every input:
- There's a figure for each day, and each bill's figures add up exactly to its total.
- The figures that you've published come back unchanged, and a total that they contradict is refused.
- Every other figure is within your floor and ceiling. Rounding enforces that on every call.
- Exactly the figures that are neither published nor backed by a bill are marked provisional, and `firm_values()` returns all the others.
- Proportional adjustment is used exactly when it's asked for and every reading is positive. A fallback is reported, with the first reading that caused it.
- Malformed input is always refused, for a fault that it really has.
- No input causes a panic, short of running out of memory.

**The series' shape is only tested.** Tests compare it with an exact solution of the textbook equations, to check that it's the smoothest one and that the whole numbers follow it. It's also only tested that publishing after each bill settles down, and that a series which fits in Ints isn't refused as too large. It isn't proved that a call finishes, or how soon.

The last two sections of the fine print say more about both.

## The fine print
The package first finds an unrounded *path*, by Denton's first differences with Cholette's free start. It then rounds that path within each period.

### What to pass to `spread`
Time is counted in steps, such as days or months, from 0 at the start of the first period.

| Argument | Default | Meaning |
|-|-|-|
| `periods` | | Each has a `length` in steps and a whole-number `total`, and begins where the last one ended. Use a smaller unit, such as cents, for finer figures. |
| `indicator` | none | A finite number for every step, including frozen and unfinished ones. With none, the series is as level as it can be. |
| `adjustment` | `:proportional` | `:proportional` preserves the indicator's rates of growth. `:additive` preserves its rises and falls. |
| `frozen` | `[]` | The values that have been published, from step 0 on. They may end partway through a period, or reach into the unfinished one. |
| `unfinished` | 0 | The number of steps after the last period. They keep the latest ratio to the indicator, or the latest difference from it. If the last period is partly frozen, they keep its overall one (see Publishing after each bill). |
| `floor`, `ceiling` | none | The least and the most that a value may be, unless it's frozen. Each is one whole number, of either sign. They may be equal. |
| `grain` | 1 | Provisional values are rounded to multiples of this whole number, such as 10 or 100. |

### What comes back
- `values` has an Int for each step. **With no floor, values can be negative,** even if every input is positive, where a very small total sits beside a large one, or beside a period whose readings are tiny for its total. So don't replace an indicator's zeros with tiny numbers to avoid a fallback.
- `statuses` says whether each is `:frozen`, `:benchmarked` or `:provisional`. Later totals can reshape benchmarked values, so once you've published `firm_values()`, which leaves out the provisional ones, pass them as `frozen`.
- **Provisional values can be negative after a sharp fall.** Totals of 3,000 and 300 over 30 steps each are followed by -12 -13 -12, or by 0 0 0 with a floor of 0. **They can be inflated after a period of tiny readings.** A total of 300 over 30 readings of 0.01, followed by readings of 0.01, 2 and 10, gives 10, 2000 and 10000.
- `method` is `:no_indicator`, `:proportional`, `:additive` or `:additive_fallback(step)`. The last means that the indicator is zero or negative at that step, so additive adjustment was used for the whole series. **Additive adjustment takes the indicator to be in the totals' units,** so scale one that may fall back.

Or it fails with a `Refusal`, which prints as a sentence:

| Refusal | Cause |
|-|-|
| `:contradicted(period, total, frozen_sum)` | The period is wholly frozen, and adds up to something other than its total. |
| `:below_floor(period, total, least)`, `:above_ceiling(period, total, most)` | The bound puts the period's total out of reach. The limit is its frozen values, plus the bound for each of its other steps. |
| `:floor_above_ceiling(floor, ceiling)` | No value could be inside the bounds. |
| `:grain_below_one(grain)` | The grain is zero or negative, even if no step is provisional. |
| `:empty_period(period)`, `:negative_unfinished`, `:too_many_steps` | A length is impossible. |
| `:indicator_size(expected, found)`, `:too_many_frozen(steps, frozen)` | A list doesn't fit the series. |
| `:indicator_not_finite(step)` | The indicator has a NaN or an infinity. |
| `:no_level` | There's an unfinished period, with no total or frozen value before it. |
| `:out_of_range` | A value doesn't fit in an Int, as far as floats can tell (see Accuracy), or a multiple of the grain that's needed doesn't. |

Malformed input is reported first, with a bad grain after any other fault, then the first contradiction, and then the first total that's out of reach.

### A floor and a ceiling
Gas can't be un-burned, so give it a floor of zero:

```stet
import local/denton { Period }

fn main() {
  // The site was shut for the second of these.
  bills = [400, 0, 400].map(total => Period { length: 4, total })
  Console.print("{denton.spread(bills).values}")
  Console.print("{denton.spread(bills, floor: 0).values}")
}
```
```text
[129, 118, 94, 59, 12, -12, -12, 12, 59, 94, 118, 129]
[133, 120, 94, 53, 0, 0, 0, 0, 53, 94, 120, 133]
```
Bounds work with every method, and never change which is used. A value may equal a bound.
- **Benchmarked steps** follow the best of all the paths that meet the totals inside the bounds. So a bound reshapes the neighboring periods too, and a step that was outside it needn't end up on it. A path that's inside the bounds already is left as it is.
- **Provisional steps** keep the latest ratio or difference, from the last step before them as the bounds left it, unrounded. After a partly frozen period they keep its overall one, which takes no notice of the bounds. Each that would pass a bound is cut to it before rounding, which changes no other step's unrounded value. That holds however large its reading is, so between a floor and a ceiling, a provisional reading may be the largest float.
- **Frozen values** may be outside the bounds, and come back unchanged. The steady value (see below) takes no notice of the bounds either.

They have limits:
- **A floor above a tiny reading's natural value raises its ratio, which the path then follows.** Take a week's total of 500, with readings of 1 on weekdays and 0.001 at the weekend. A floor of 0 gives 100 100 100 100 100 0 0. A floor of 1 gives 1 1 1 81 414 1 1, and provisional weekdays of 1000.
- **Where a bound holds a benchmarked step back, publishing can change later figures,** even if the totals keep one ratio.
- **The bounds are the same for every step.** They can't follow a capacity that changes.
- **Publishing part of a period can put its total out of reach.** With 60 60 frozen and a floor of 0, a total of 100 is refused, where with no floor the other steps would share -20.

### Provisional values in round numbers
Readers take all four digits of 2468 for measured. With a grain of 100, it says 2500 until the bill comes:

```stet
import local/denton { Period }

fn main() {
  bills = [Period { length: 2, total: 2468 }]
  cold = [1.0, 1.0, 1.0, 2.0, 0.5, 0.03]
  Console.print("{denton.spread(bills, cold, unfinished: 4).values}")
  Console.print("{denton.spread(bills, cold, unfinished: 4, grain: 100).values}")
}
```
```text
[1234, 1234, 1234, 2468, 617, 37]
[1234, 1234, 1200, 2500, 600, 0]
```
Each provisional value becomes the multiple that's nearest to the whole number you'd get with no grain, and a tie goes away from zero. That works with every method. The other values, the statuses and the method don't change, and no value moves by as much as a whole grain.
- **The floor and the ceiling come first.** A value becomes the nearest multiple that's inside them. So above, a ceiling of 2480 would give 2400 for 2468, and a floor of 1 would give 100 for 37. If there's no multiple between them, the values stay as they'd be with no grain.
- **Each value is rounded alone,** so equal values stay equal, but their sum can drift. With a grain of 10, 25 25 25 becomes 30 30 30.

### Carrying on from frozen values
The last frozen value was rounded, so the package guesses what it was before. Except where the next section's rules apply, there's one rule for every method:
1. Its *guide period* is the period that it's in, or the last period if it's in the unfinished one.
2. Its *steady value* is what it would get, unrounded, from spreading the guide period's whole total at one ratio to the indicator. With additive adjustment or a fallback that's at one difference from the indicator, and with no indicator it's an even share.
3. If the steady value is less than 1 from the published value, the series carries on from the steady value, in benchmarked and provisional steps alike.
4. Otherwise, or if there's no period, it carries on from the published value. A gap that floats can't tell from exactly 1 counts as 1.

Take weekly totals of 500, with readings of 1 on weekdays and 0.001 at weekends. Once 100 100 100 100 100 0 0 is published, the series carries on from Sunday's steady value of about 0.1, and the next week is the same again. In general, where all the totals keep one ratio to the indicator (or one difference, with additive adjustment), and no bound holds a benchmarked step back, publishing up to the end of a period changes no later figure, apart from float error (see Accuracy).

The frozen values come back unchanged. Totals and contradictions go by them, so a partly frozen period leaves exactly the rest of its total to its other steps. Rounding starts afresh after them.

The rule has limits:
- **With no period, a rounded 0 still misleads.** A frozen 0 with readings of 0.001 1 1 is followed by 0 0.
- **Freezing all but a period's tiny steps leaves them a rounded remainder, which benchmarked steps then follow.** Freeze all but the Sunday above, and it has to be 0, so the next weekdays are 45 82 109 127 137 once their total of 500 is in. Publish such periods whole.
- **The steady value is a guess.** It ignores any trend within the guide period, so where the totals don't keep one ratio, publishing can still change later figures.
- **A guide period whose readings are all tiny for its total has a huge ratio,** which is carried on even from a published 0. As with nothing frozen, that can give huge values or `:out_of_range`.

### Publishing after each bill
A period that starts too high has to end too low, to meet its total. If that's published, the next starts too low, and the swing can grow each time. Two rules stop that. So if your totals settle at one ratio to the indicator, and no bound holds a step back, then publishing once after each bill settles at that ratio too, apart from rounding. Publish provisional values with every bill, or with none.

**A proportional series starts afresh where its readings come early.**
1. The *open steps* are the unfrozen steps of the first period that has any. The unfinished period doesn't count.
2. An open step's *share* is the sum of the readings from it to that period's end, over the sum for all the open steps.
3. If the shares add up to more than 1.75 times the sum of their squares, the series takes the best path, inside any bounds, without counting the change from the last frozen step. Frozen values still count toward their totals.
4. Otherwise, or if floats can't tell, it carries on as above.

Take a frozen 110 with a reading of 1, and then a month with a reading of 8 and 29 readings of 1. A total of 3,700 gives 800, and then 100 each day. With 7 in place of 8, and 3,600, the series carries on, and the month runs from 761 107 107 down to 93.

**If the last period is frozen in part but not whole, provisional steps keep its overall ratio.** That's its whole total over all its readings, frozen ones included. With additive adjustment or a fallback it's the overall difference, and with no indicator an even share. They're then cut to the bounds, rounded and taken to the grain as usual. This changes no firm value.

The rules have limits:
- **Each can leave a jump at a boundary,** after the last frozen step or before the first provisional one.
- **An extreme reading counts toward the overall ratio or difference, even if it's frozen.** A huge one can make the provisional values 0, or with additive adjustment `:out_of_range`.
- **Freezing a period whole, and then in a later call the provisional values that follow it, can still swing.** Take months of 30 steps, with totals of 30,300 and then 30,000. If 15 provisional days are published that way, month 24 ends with -26,738,634.
- **So can publishing provisional values with only some of the bills.** With 20 days after every second bill, that month ends with -3,470.
- **Rounding a period's last value can keep up a swing,** of up to about 2 in that value. That's a lot if it's tiny. With readings of 5, then 28 of 1, then 0.001, and totals of 66,002 and then 33,001, months that should end 1000 1 end 1645 2 and 355 0 in turn. Use a smaller unit.

### Time and memory
Time and memory are linear. Ten million steps in 30-step periods take about half a second. Where bounds hold steps back, a million steps in such periods take about half a second, and ten years of hours about a tenth of one. Longer periods then take somewhat longer for each step, whatever the bound is. Nothing limits the number of steps but memory, so check lengths that come from strangers.

### Accuracy
The totals, the bounds and the refusals for them are exact at any size. The path is found in floats, so its error is about 1 part in 10¹³ of the values' sum, or of the sum of an additive indicator's movements if that's larger.
- **Ties.** A running sum that's within its estimated float error of a half, and at most 1/16 from it, is rounded as a tie, so its unit goes to the later step. A level period comes out just as exact fractions would give it, while its total times its length is under 10¹⁴. The estimate grows with the square root of a period's length, and passes 1 part in 10¹³ at about 10,000 steps.
- **Decimal readings.** A tie in your decimals is a tie. With additive adjustment, adding one whole number to every reading changes no value while the readings have **at most 15 digits,** when they're all written to the same number of places, or are whole numbers up to 2⁵³. Longer ones, such as the 0.30000000000000004 that float arithmetic can leave, add up to about 1 part in 10¹⁵ of a reading to each step's estimated error. Their ties are still seen within 1/16, but a near miss can count as one too. And where values are about 10¹⁰ or more, a number that takes readings across zero changes the float error, which can move a unit.
- **Publishing.** With values of about 10¹⁰ or more, a running sum can be so near a tie that it's rounded one way before publishing and the other way after, which moves a unit. From about 10¹⁵, floats can't tell a gap from 1, so the series carries on from the published value, or past 2⁵³ from the float that's nearest to it.
- **A very wide indicator** isn't refused for its width. The error of a proportional path can be as many times larger as the largest reading is than the smallest, from the last frozen step on. A provisional reading counts only for its own step. An indicator that spans about 15 orders of magnitude can lose the shape within a period, where huge pulls cancel out. Totals of 7, 5 and 7 over 1, 2 and 1 steps, with readings of 1, 10¹⁷, 10¹⁷ and 1, give -20 and 25 in the middle, where the exact answer is 2 and 3. Beyond that, or with an additive range over 10³⁰, the error alone can cause `:out_of_range`. That's rare, until floats overflow at nearly 300 orders.
- **Bounds.** The path inside them is found by a search, which takes about ten rounds or fewer. An indicator that spans more than about 15 orders of magnitude loses the shape more often there, above all with a floor that raises a tiny reading's ratio. The search then stops after 200 rounds at most, and the values still meet the totals and the bounds. A path that passes a bound by no more than its estimated float error counts as inside it, and rounding brings it in.

### More that's proved
When a series comes back:
- Exactly the values that were passed as frozen are marked frozen.
- A grain changes no frozen or benchmarked value, no status and not the method, and moves no value by as much as a whole grain.
- Each provisional value is the multiple of the grain, inside the bounds, that's nearest to its value with no grain, and a tie goes away from zero. If there's no multiple inside them, it's unchanged.
- Unless the series starts afresh, the number that's chosen to carry on from is less than 1 from the last frozen value, as floats measure it. That's checked on every call. That it's the right number, that the series then follows it, and when it starts afresh, are only tested.

When input is refused:
- Malformed input is always refused, ahead of any total, for a fault that it really has and with its true figures. `:empty_period` and `:indicator_not_finite` name the first place with that fault. A grain below 1 is reported exactly when nothing else is malformed.
- Next, a total is refused as `:contradicted` exactly when its period is wholly frozen and adds up to something else. The refusal gives the first such period, with its true figures.
- Next, a total is refused for a bound exactly when it's beyond its period's frozen values plus that bound for each of its other steps. Again it's the first such period, with its true figures. If any whole numbers inside the bounds meet the totals, there's no such refusal.
- The only other refusal is `:out_of_range`. That a series which would fit doesn't get it is only tested. What's proved is that it takes one of these:
  - The unrounded path that the floats gave has a NaN.
  - That path, the frozen values and the largest total add up to over 4 × 10¹⁸, without their signs.
  - The grain is above 1, and a provisional value is over 4 × 10¹⁸ from zero.

### What the tests cover
None of this is proved. The first list is about the values before any grain, which are compared with an exact solution in big integers.
- The path is the best one, by each method. That's tried on generated series of up to 12 steps, and of 3 to 8 uneven periods from a week to a year of days. Longer series are checked against known answers.
- The path is the best one inside the bounds, and provisional steps are cut to them. That's tried on up to 3 periods of 5 steps, ties included. The solver alone is compared on periods of up to 31 steps. On periods of up to 2,000, it's checked in floats that no move between two steps improves the path.
- The path carries on from the steady value just when the rule says so, with any number of steps frozen.
- The series starts afresh, and provisional steps keep an overall ratio or difference, just when those rules say so.
- Rounding leaves each value within 1 of the path, and each running sum within a half, apart from float error.
- A tied unit goes to the later step. Additive ties are also compared with exact decimals.
- The estimate of float error, which ties rely on, covers the real error. That's tried on periods of up to 366 steps, with indicators that span up to 12 orders of magnitude, and on periods of up to 35,040 steps whose readings repeat.
- One huge reading leaves each period as accurate as the size of its own values allows.
- A series whose exact values fit in Ints isn't refused as `:out_of_range`, short of the limits under Accuracy. That's tried near an Int's limit, on extreme numbers, and on a fixed sample of very wide indicators.

These are tested without that solution:
- Publishing after each bill settles.
- Publishing changes no later figure where the totals keep one ratio or difference.
- Values and readings before the guide period shape nothing.
- An extreme reading in frozen history doesn't get an ordinary series refused, unless provisional steps keep an overall ratio or difference that it's part of.
- The unfinished period's readings change no firm value, except by a fallback, and a huge provisional reading disturbs no other step.
- Adding a whole number to additive readings changes no value.
- A refund is spread as the charge was.
- Bounds that the path is already inside change no firm value.
- A series between two bounds isn't refused as `:out_of_range`, with readings that span up to 76 orders of magnitude.
- Totals at a bound take about as long whatever the bound is.
- A grain causes `:out_of_range` only if a multiple that's needed doesn't fit.
- Refusals and methods print the right words, and this page's examples print what it shows.
