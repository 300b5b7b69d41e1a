# Reviews

## 2027-01-08, at 93fc89e
Two bugs were found. Neither is in the grain, and neither breaks a total, a bound or a frozen value.

### What was tried
A built caller was compared with a separate 120-digit solver. Neither is committed.
- 100,000 series by every method, with bounds, totals at their limits, frozen and unfinished steps, and indicators that span up to 12 orders of magnitude. All were within the accuracy that README.md gives.
- 28,000 small series for exact rounding, ties and refunds, and 60,000 with a grain, up to an Int's limits. All matched.
- 200,000 series built from a known answer, before and after publishing. That found bug 2.
- Bounded series of up to a million steps, timed, reversed, and shifted by a constant. That found bug 1.

### Bugs
**1. Long periods whose totals are exactly at a floor other than 0 take minutes, where seconds would do.**
- Input: no indicator, a floor of 3, and three periods of 175,200 steps (a year of 3-minute steps), with totals of 1,401,600, 525,600 and 525,600. That's a site that runs for a year, and then idles at its base load for two.
- Right: about 4 seconds. The same problem with 3 taken off every step (a floor of 0, and totals of 876,000, 0 and 0) takes 4.3 s, and gives the same values less 3. Adding 1 to each of the last two totals takes 3.5 s. README.md says that time is linear, and that longer periods take only "somewhat longer for each step".
- Seen: 177 s, on an idle machine. With periods of 105,120 steps (5-minute steps) and totals of 840,960, 315,360 and 315,360, it takes 65 s against 2.7 s. Ten years of hours took about 2 s at worst.

**2. With additive adjustment and decimal readings that are well above the values, a tied unit can go to the earlier step, and publishing then changes later figures.**
- Input: additive adjustment, periods of 2 and 5 steps with totals of 4 and 11, and readings of 273.7 276.3 275.1 273.8 275.6 275.5 276.0.
- Right: 1 3 2 1 2 3 3, whether or not 1 3 is frozen. Both totals keep a difference of -273, so the path is 0.7 3.3 2.1 0.8 2.6 2.5 3.0. The second period's running sum ties at 5.5, and NOTES.md gives that unit to the later step, even if floats only come near the tie. Its rule 9 says that publishing changes no later figure, and README.md excuses that only for values of about 10¹⁰ or more.
- Seen: 1 3 2 1 **3 2** 3 with nothing frozen, and 1 3 2 1 **2 3** 3 with 1 3 frozen. With 273 taken off each reading, both are right.
- A smaller case of the tie: one period of 2 steps with a total of 4, and additive readings of 63.1 64.1, gives 2 2. It should be 1 3, as it is for 62.1 63.1.

### Known gaps that could hurt, for the owner to decide
README.md or NOTES.md allows each of these, and the result gives no warning of them.
- **A grain beside a bound can move a value almost a whole grain.** One step with a total of 990, a ceiling of 999 and a grain of 1000 is followed by provisional values of 0. A total of 3, with a floor of 1 and that grain, is followed by 1000s. This is the open question in NOTES.md.
- **A floor of 1 can wreck an ordinary week.** A total of 500, with readings of 1 on weekdays and 0.001 at the weekend, gives 1 1 1 81 414 1 1, and provisional weekdays of 1000.
- **Publishing that week's five weekdays of 100, without its weekend, spoils the next week.** Its weekdays are -20 while provisional. With a floor of 0 they're 0, which looks more believable, and 45 82 109 127 137 once another total of 500 arrives.
- **With no period, a frozen 0 is carried on.** With readings of 0.001 1 1, it's followed by 0 0.
- **A very wide indicator can give a wrong shape.** Totals of 7, 5 and 7 over 1, 2 and 1 steps, with readings of 1, 10¹⁷, 10¹⁷ and 1, give 7 -20 25 7. With bounds, the largest float (a common mark for missing data) can spoil other provisional steps too. Take one step with a total of 15,222, 2 unfinished steps, readings of 0.1, 1 and that float, a floor of 0 and a ceiling of 1,000,000. The middle value is 1,000,000, where it should be 152,220.

## 2027-01-08, at 7620d03
One more bug was found, in a long run of publishing. It breaks no total, bound or frozen value. The code hasn't changed since the review above, so that one's two bugs are still open.

### What was tried
A separate project added the package by `stet add`, and was compared with an 80-digit interior-point solver. Neither is committed.
- Publishing after every bill, for up to 80 months, with and without a floor, a grain and provisional values. That found the bug.
- 2,879 series of up to 3,000 steps, with indicators like sunshine, rain, degree days, shifts and spikes, and with bounds and frozen steps. All were within the accuracy that README.md gives.
- 320,000 pairs of calls that should agree: a refund, a rescaled, raised or constant indicator, a bound that's far away, and more unfinished steps. Where values were under 10¹⁰, three pairs differed, and those had readings that span 9 or more orders of magnitude. The two that were read in full differed by one unit.
- 3,706 series of about 200,000 steps, timed. The five that took over 3 s had totals at a bound other than 0, as in bug 1 above, and a ceiling does it too. Two periods of 100,000 steps with totals of 1,200,199,999 and 1,200,200,000, between 3,333 and 12,002, take 8.6 s, against 1.8 s when shifted to a ceiling of 0.
- Ten million steps with a floor, which took 6 s and 526 MB. README.md's three examples print what it shows, and the demo runs.

### Bug
**Publishing after each bill can make the figures swing further every period, without limit, though the totals are steady.**
- Input: periods of 30 steps, each with a reading of 100 and then 29 readings of 1, like receipts where rent comes in on the 1st. The first total is 130,000, and every later one is 129,000. Adjustment is proportional. Call `spread` with one period, then two, and so on, and pass the last call's `firm_values()` as `frozen`, as README.md says to.
- Right: about 100,000 on each 1st, and about 1,000 on the other days. SPEC.md asks for a smooth series that follows the indicator, and from month 2 on each total is exactly 1,000 times its readings. With 24 months spread at once, those other days are all from 999 to 1,008. They're from 1,000 to 1,009 if each month is frozen only once the next total is in.
- Seen: the months' last days are 1008, 985, 1028, 947, 1100, 811, 1357, 326, 2272, **-1401**, 5532, -7555 and so on. Month 24 begins with **314,954,796** and ends with **-17,502,792**. Month 62 is refused as `:out_of_range`. Until then there's no warning. A floor of 0 only hides it: from month 10 on, every second month ends in zeros, 17 of them in month 24.
- It doesn't need tidy input. With a reading of 30 on the 1st, calendar months, 10% noise in the readings and 1% in the totals, all of 20 runs went negative within three years. On the tidy input, the swing grows with a reading of 20 on the 1st, and not with 15.
- It also happens with no indicator, if provisional values are published. Take periods of 30 steps, with a total of 30,300 and then 30,000 each, and 15 unfinished steps, and freeze all of each call's `values`. Days should stay near 1,000, but month 10 ends with -2,268, and month 24 with -26,738,972. With a floor of 0, the tenth total is refused. The swing grows with 10 unfinished steps, and dies away with 7. A grain alone can start it: with every total at 37,020 and a grain of 100, month 7 ends with -795.
- Each call of the two main runs matched the solver, so rule 8 of NOTES.md holds for each call by itself, and a cure may need the owner to change a rule. But README.md says only that publishing "can still change later figures". Its causes of negative values, a very small total or tiny readings, don't apply here.

### Known gaps that could hurt, for the owner to decide
These are besides the five above.
- **Provisional values after a sharp fall are negative, or all 0 with a floor.** Totals of 3,000 and 300 over 30 steps each, with no indicator, are followed by -12 -13 -12, though the last bill averaged 10 a day. With a floor of 0 they're 0 0 0.
- **A period of tiny readings inflates the provisional values after it.** A summer bill of 300 over 30 readings of 0.01, followed by unfinished readings of 0.01, 2 and 10, gives 10, 2,000 and 10,000.

## Since these reviews
Their three bugs are mended, and so are the gaps where the largest float spoiled other provisional steps, and where a partly frozen week gave provisional weekdays of -20. The owner has kept the other gaps, which README.md gives as limits.
