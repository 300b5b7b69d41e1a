# Notes

## Open questions about the spec
Rule 13 says that publishing once after each bill settles. In two cases it doesn't, and a cure would change answers that the ticket on swinging says stay as they are. So for now they stay, and README.md gives both as limits, under Publishing after each bill.
- **Should provisional steps keep the overall ratio when the last period isn't frozen at all, but earlier ones are?** They keep the latest one, so publishing them with only some of the bills can swing without limit. Rule 13 is taken to mean publishing them with every bill, or with none.
- **Should a series start afresh when its last frozen value is so small that rounding moves its ratio a long way?** It carries on. A last day that should be 1 can then be 2 and 0 in turn for ever, with the day before it at 1,645 and 355 where it should be 1,000. That's taken to be what rule 13 excuses as rounding.

## Rules that must always hold
1. The fine values in each period add up exactly to its total.
2. A value that I've published never changes.
3. A total that my published values contradict is refused, and I'm told which.
4. Proportional adjustment is used only if my indicator is positive throughout, and I'm told when it wasn't used.
5. A value that's neither published nor backed by a total is marked provisional.
6. Every value that I haven't published is within my floor and ceiling, however large the numbers are.
7. A total is refused for the bounds exactly when no whole numbers inside them could meet it.
8. Apart from rounding, no other series that meets my totals, with its benchmarked steps inside my bounds, follows my indicator's movements better. That leaves out the change from the last frozen step where the series starts afresh, and the change to the provisional steps where they keep an overall ratio or difference.
9. Where all my totals keep one ratio to the indicator, and no bound holds a benchmarked step back, publishing up to the end of a period changes none of the later figures. With additive adjustment or a fallback, that's one difference.
10. The series never carries on from a number that's 1 or more from my last published value. A series that starts afresh doesn't carry on from it at all.
11. The grain changes no benchmarked value, no status, and not the method that's reported.
12. No value moves by as much as a whole grain from the one that I'd get without it.
13. If my totals settle at one ratio, and no bound holds a step back, then publishing once after each bill settles at that ratio too, apart from rounding.
14. With additive adjustment, adding one whole number to every reading changes no value, while floats hold my decimals closely enough.

Floats limit rules 8 to 10 and 14, as README.md says under Accuracy.

## Other rules
- With no floor, values may be negative, even if every input is positive. Totals of 300 and 30 over 3 steps each, with readings of 10 and then 0.1, give -89 52 337 8 10 12.
- Only a wholly frozen period contradicts its total. If 120 of a total of 100 is frozen, the steps that are left share -20, unless a floor puts that out of reach.
- Frozen values may reach into the unfinished period, where they're kept and marked frozen.
- A very wide indicator isn't refused for its width. The totals are still met, but the shape can be lost, or float error can cause `:out_of_range`, and README.md has to give that limit. Totals of 7, 5 and 7 over 1, 2 and 1 steps, with readings of 1, 10¹⁷, 10¹⁷ and 1, give -20 and 25 in the middle, where the exact answer is 2 and 3.
- Rounding follows the running sum within each period, and in the unfinished one, so spare units come at even intervals. On an exact tie, the unit goes to the later step, and so does a negative unit. A tie in the readings' decimals is a tie, and so is a running sum that floats can't tell from one, if it's within 1/16.
- Negating the totals of a series with no indicator negates its values, so a refund is spread as the charge was. Any bounds have to be negated and swapped too.
- If totals are so large that floats miss whole units, the period's largest value makes up the difference. What a bound stops it from taking goes to the next largest.
- Of frozen history, only the last value, its reading, and its guide period's total and readings affect the shape of what follows. The earlier values count only toward their periods' totals.
- A proportional series starts afresh if its open steps' shares add up to more than 1.75 times the sum of their squares. Exactly 1.75 in decimals isn't more. The bounds play no part in that choice.
- If the last period is frozen in part but not whole, provisional steps keep its overall ratio, difference or share, from its whole total and all of its readings. That changes no firm value.
- An extreme reading in frozen history doesn't get an ordinary series refused, unless it's part of an overall ratio or difference that provisional steps keep.
- A steady value is used even if the guide period's readings are all tiny for its total. A total of 1 over four readings of 10⁻³⁰⁰, published as 0 0 1 0 and followed by a reading of 1, is refused as `:out_of_range`, just as it is with nothing frozen.
- A gap from the steady value that's 1 in decimals counts as 1, though the readings were rounded as they became floats. With additive adjustment, at most 1/16 is allowed for that.
- The unfinished period's readings change no firm value, unless they cause a fallback. However large a provisional step's reading is, it changes no other step's unrounded value, and between a floor and a ceiling it causes no refusal.
- A zero or negative reading causes a fallback even if it's in frozen history or in the unfinished period.
- If several totals are contradicted, the first is reported. Malformed input is reported before any of them.
- A floor above the ceiling is malformed input, even if no step is left for them to bound. Other malformed input is reported before it, apart from the grain.
- A total that the bounds put out of reach is reported only if none is contradicted, and then it's the first such total, whichever bound it's for.
- A provisional step that would pass a bound is cut to it, even if it wouldn't have fitted in an Int. Rounding follows the running sum of the cut values.
- Frozen values may lie outside the bounds, and so may the steady value that the series carries on from.
- Each provisional value becomes the multiple of the grain, inside any bounds, that's nearest to the whole number it would otherwise be. If the bounds hold no multiple, it stays as it is. A tie goes away from zero, and nothing is carried to the next step. A frozen value in the unfinished period isn't provisional, so it's left alone.
- If that multiple doesn't fit in an Int, the series is refused as `:out_of_range`. One that's beyond a bound isn't needed, so it causes no refusal.
- A grain below 1 is malformed input, even if no step is provisional. It's reported after any other malformed input, and before any refusal of a total.
