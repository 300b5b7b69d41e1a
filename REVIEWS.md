# Reviews

## 2027-01-08, at 93fc89e
Two bugs were found. Neither is in the grain, and neither breaks a total, a bound or a frozen value.

### What was tried
A built caller was compared with a separate 120-digit solver. Neither is committed.
- 100,000 series by every method, with bounds, totals at their limits, frozen and unfinished steps, and indicators that span up to 12 orders of magnitude. All were within the accuracy that README.md gives.
- 28,000 small series for exact rounding, ties and refunds, and 60,000 with a grain, up to an Int's limits. All matched.
- 200,000 series built from a known answer, before and after publishing. That found bug 2.
- Bounded series of up to a million steps, timed, reversed, and shifted by a constant. That found bug 1.

### Bugs
**1. Long periods whose totals are exactly at a floor other than 0 take minutes, where seconds would do.**
- Input: no indicator, a floor of 3, and three periods of 175,200 steps (a year of 3-minute steps), with totals of 1,401,600, 525,600 and 525,600. That's a site that runs for a year, and then idles at its base load for two.
- Right: about 4 seconds. The same problem with 3 taken off every step (a floor of 0, and totals of 876,000, 0 and 0) takes 4.3 s, and gives the same values less 3. Adding 1 to each of the last two totals takes 3.5 s. README.md says that time is linear, and that longer periods take only "somewhat longer for each step".
- Seen: 177 s, on an idle machine. With periods of 105,120 steps (5-minute steps) and totals of 840,960, 315,360 and 315,360, it takes 65 s against 2.7 s. Ten years of hours took about 2 s at worst.

**2. With additive adjustment and decimal readings that are well above the values, a tied unit can go to the earlier step, and publishing then changes later figures.**
- Input: additive adjustment, periods of 2 and 5 steps with totals of 4 and 11, and readings of 273.7 276.3 275.1 273.8 275.6 275.5 276.0.
- Right: 1 3 2 1 2 3 3, whether or not 1 3 is frozen. Both totals keep a difference of -273, so the path is 0.7 3.3 2.1 0.8 2.6 2.5 3.0. The second period's running sum ties at 5.5, and NOTES.md gives that unit to the later step, even if floats only come near the tie. Its rule 9 says that publishing changes no later figure, and README.md excuses that only for values of about 10¹⁰ or more.
- Seen: 1 3 2 1 **3 2** 3 with nothing frozen, and 1 3 2 1 **2 3** 3 with 1 3 frozen. With 273 taken off each reading, both are right.
- A smaller case of the tie: one period of 2 steps with a total of 4, and additive readings of 63.1 64.1, gives 2 2. It should be 1 3, as it is for 62.1 63.1.

### Known gaps that could hurt, for the owner to decide
README.md or NOTES.md allows each of these, and the result gives no warning of them.
- **A grain beside a bound can move a value almost a whole grain.** One step with a total of 990, a ceiling of 999 and a grain of 1000 is followed by provisional values of 0. A total of 3, with a floor of 1 and that grain, is followed by 1000s. This is the open question in NOTES.md.
- **A floor of 1 can wreck an ordinary week.** A total of 500, with readings of 1 on weekdays and 0.001 at the weekend, gives 1 1 1 81 414 1 1, and provisional weekdays of 1000.
- **Publishing that week's five weekdays of 100, without its weekend, spoils the next week.** Its weekdays are -20 while provisional. With a floor of 0 they're 0, which looks more believable, and 45 82 109 127 137 once another total of 500 arrives.
- **With no period, a frozen 0 is carried on.** With readings of 0.001 1 1, it's followed by 0 0.
- **A very wide indicator can give a wrong shape.** Totals of 7, 5 and 7 over 1, 2 and 1 steps, with readings of 1, 10¹⁷, 10¹⁷ and 1, give 7 -20 25 7. With bounds, the largest float (a common mark for missing data) can spoil other provisional steps too. Take one step with a total of 15,222, 2 unfinished steps, readings of 0.1, 1 and that float, a floor of 0 and a ceiling of 1,000,000. The middle value is 1,000,000, where it should be 152,220.
