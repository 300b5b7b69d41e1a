# Notes

## Rules that must always hold
1. The fine values in each period add up exactly to its total.
2. A value that I've published never changes.
3. A total that my published values contradict is refused, and I'm told which.
4. Proportional adjustment is used only if my indicator is positive at every step, frozen and unfinished ones included, and I'm told when it wasn't used.
5. A value that's neither published nor backed by a total is marked provisional.
6. Every value that I haven't published is within my floor and ceiling, however large the numbers are.
7. A total is refused for the bounds exactly when no whole numbers inside them could meet it.
8. Apart from rounding, no other series that meets my totals, with its benchmarked steps inside my bounds, follows my indicator's movements better. That leaves out the change from the last frozen step where the series starts afresh, and the change to the provisional steps where they keep an overall ratio or difference.
9. Where all my totals keep one ratio to the indicator, and no bound holds a benchmarked step back, publishing up to the end of a period changes none of the later figures. With additive adjustment or a fallback, that's one difference.
10. The series never carries on from a number that's 1 or more from my last published value. A series that starts afresh doesn't carry on from it at all.
11. The grain changes nothing but provisional values, and moves none of those by as much as a whole grain.
12. With additive adjustment, adding one whole number to every reading changes no value, while floats hold my decimals closely enough.
13. If my totals settle at one ratio, and no bound holds a step back, then publishing once after each bill settles at that ratio too, apart from rounding. That means publishing provisional values with every bill, or with none.

Floats limit rules 8, 9, 10 and 12, as README.md says under Accuracy.

## Other rules
- Rounding follows the running sum within each period, and in the unfinished one, so spare units come at even intervals. On a tie, a negative unit goes to the later step, just as a positive one does.
- If totals are so large that floats miss whole units, the period's largest value makes up the difference. What a bound stops it from taking goes to the next largest.
- Negating the totals of a series with no indicator negates its values. Any bounds have to be negated and swapped too.
- Of frozen history, only the last value, its reading, and its guide period's total and readings affect the shape of what follows. The earlier values count only toward their periods' totals.
- A gap from the steady value that's 1 in decimals counts as 1, though the readings were rounded as they became floats. With additive adjustment, at most 1/16 is allowed for that.
- The bounds play no part in whether a series starts afresh, and shares that come to exactly 1.75 times their squares in decimals aren't enough for it.
- A floor above the ceiling is malformed input, even if no step is left for them to bound. Other malformed input is reported before it, apart from the grain.
- A multiple of the grain that's beyond a bound isn't needed, so it causes no refusal, even if it doesn't fit in an Int.
