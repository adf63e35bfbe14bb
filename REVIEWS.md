# Reviews

## 2027-01-09, at 493f1e2
I tried the package through a caller that isn't committed:
- Thousands of small random records, with ties, near ties, copied kinds, shifts, outages and links. Scores and probabilities matched a separate slow version, no fit lost to any of 130 fixed fade times, and no link was contradicted or changed another cause. Reordering and changing the unit changed nothing that mattered.
- 5,000 matrices of strengths, most with a known branching ratio and many at or near 1. Times since 1970, in seconds and nanoseconds. The same record twice, and 100,000 events at one instant.
- How often the check fails a true model, with up to 40 kinds, shifts and outages. With exact times and no lost parents, it's about as often as its level says.
- Speed, with a million events, 500 kinds, 100,000 outages and 1,000 shifts. README.md's times held, apart from bug 1.

I found two bugs, and none in the known links.

### Bugs
**1. With many shifts, a small record takes minutes if one kind only comes as a follow-on.**
- Input: for each i from 0 to 1,999, a "fault" at t = 1000 × the fractional part of (i² × 0.6180339887498949), and an "alarm" at t + 0.002 × (1 + i mod 10). The period is 0 to 1001. Each day d from 0 to 999 starts a shift of its own, "day d". Call `analyze` with `:common`.
- Right: seconds. README.md gives 25 seconds for 1,000 shifts and 100,000 events, and I measured 31. This record has 4,000 events. It takes 2 seconds without the alarms, and 0.03 without the calendar.
- Seen: 209 seconds on four cores. The same recipe takes 2 seconds for 250 days, and 17 for 500. Simulated faults and alarms are as slow: 2,900 events in 730 daily shifts took 68 seconds.

**2. The check can fail a model for events at the very instant when an outage ends.** NOTES.md says that such an event never counts toward too many soon after another kind. It does if another outage starts at that instant, or if the outage covers an end of the period. Both cases call `check_fit` with `Model(["alarm", "fault"], [0.1, 0.1], [[0, 0], [0, 0]], [1, 1])`.
- Input: a period of 0 to 60, outages 10–12, 12–14, 30–32, 32–34, 50–52 and 52–54, faults at 10, 30 and 50, and alarms at 12, 32 and 52.
  - Right: a pass. Alarms at 14, 34 and 54 have the same rescaled times, and get a p-value of 0.213.
  - Seen: a p-value of 0.00014, blamed on the alarms.
- Input: a period of 0 to 40, outages 0–4 and 36–40, faults at 0 and 36, and alarms at 4 and 40.
  - Right: a pass, since both alarms are where an outage ends. With a period of -1 to 41, the p-value is 1.
  - Seen: a p-value of 0.035, blamed on the alarms.

### For the owner to decide
These follow the rules as they're written, but could hurt a user. README.md doesn't warn of the first four.
1. **Should two events at the very end of a period decide every cascade size?** About 2,000 simulated events of kind a, from 0 to 1000, give a size of 2.04. Add one event of a new kind at 999.999 and an a at 1000, and a's size is 123 and the new kind's is 122,000. Add the new kind at 999.998 and 999.999 instead, and the branching ratio is 334, so all sizes are withheld. The check passes both times, at about 0.9.
2. **Should unwatched time count as time in which a boost was seen to fade?** A deploy at 10 and an alarm at each of 11, 12, … 100, watched from 0 to 100, get no sizes. End the period at 10000.1, with an outage from 100 to 10000, and that extra 0.1 gives the deploy a size of 294,000, from a fade time of 3,203. The check does fail both.
3. **Should an event that's rounded up to closing time be impossible?** If a kind has a rate of 0 while the desk is closed, an event at 16.999 passes, and one at 17 gives a p-value of 0. Over 60 days, with times rounded to about the nearest minute, a true model got 0 in 111 records of 300. Rounding down gave none.
4. **Should the check allow for many thin shifts?** README.md calls it lenient on the events that were fitted. With a shift for each of 365 days and 3 events a day, it failed the fit in 20 records of 20, and the true model in 1.
5. **A slow runaway often gets sizes.** With a rate of 2, a strength of 1.5 and a fade time of 300, watched for 100, 91 records of 200 got a size, typically 1.4, and passed the check. With a strength of 1.1 and a fade time of 50, 51 did. Rule 4 in NOTES.md reads as if that never happens.
6. **A crash that starts its own outage triggers nothing,** even with a `:fixed` fade time. With 20 crashes, each followed by three alarms after the outage, the strength is 0, and the alarms are said to trigger each other. Log each crash 0.001 sooner, and the strength is 6.
7. **A parent that's lost in an outage can make its follow-on impossible.** For a kind with no background rate, and 50 outages of 5 fade times each, the true model got a p-value of 0 in 30 records of 300. Rule 9 says that unwatched time never counts against a model.
8. **Coarse timestamps hide a link, and it can't be named either.** Alarms that follow faults after 0.05 seconds, at a strength of 0.8, are fitted at 0.04 when times are whole seconds. The check does fail that fit. Links between the tied events are refused, which is the open question in NOTES.md.
