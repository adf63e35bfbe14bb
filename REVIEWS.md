# Reviews

## 2027-01-09, at 493f1e2
I tried the package through a caller that isn't committed:
- Thousands of small random records, with ties, near ties, copied kinds, shifts, outages and links. Scores and probabilities matched a separate slow version, no fit lost to any of 130 fixed fade times, and no link was contradicted or changed another cause. Reordering and changing the unit changed nothing that mattered.
- 5,000 matrices of strengths, most with a known branching ratio and many at or near 1. Times since 1970, in seconds and nanoseconds. The same record twice, and 100,000 events at one instant.
- How often the check fails a true model, with up to 40 kinds, shifts and outages. With exact times and no lost parents, it's about as often as its level says.
- Speed, with a million events, 500 kinds, 100,000 outages and 1,000 shifts. README.md's times held, apart from bug 1.

I found two bugs, and none in the known links.

### Bugs
**1. With many shifts, a small record takes minutes if one kind only comes as a follow-on.**
- Input: for each i from 0 to 1,999, a "fault" at t = 1000 × the fractional part of (i² × 0.6180339887498949), and an "alarm" at t + 0.002 × (1 + i mod 10). The period is 0 to 1001. Each day d from 0 to 999 starts a shift of its own, "day d". Call `analyze` with `:common`.
- Right: seconds. README.md gives 25 seconds for 1,000 shifts and 100,000 events, and I measured 31. This record has 4,000 events. It takes 2 seconds without the alarms, and 0.03 without the calendar.
- Seen: 209 seconds on four cores. The same recipe takes 2 seconds for 250 days, and 17 for 500. Simulated faults and alarms are as slow: 2,900 events in 730 daily shifts took 68 seconds.

**2. The check can fail a model for events at the very instant when an outage ends.** NOTES.md says that such an event never counts toward too many soon after another kind. It does if another outage starts at that instant, or if the outage covers an end of the period. Both cases call `check_fit` with `Model(["alarm", "fault"], [0.1, 0.1], [[0, 0], [0, 0]], [1, 1])`.
- Input: a period of 0 to 60, outages 10–12, 12–14, 30–32, 32–34, 50–52 and 52–54, faults at 10, 30 and 50, and alarms at 12, 32 and 52.
  - Right: a pass. Alarms at 14, 34 and 54 have the same rescaled times, and get a p-value of 0.213.
  - Seen: a p-value of 0.00014, blamed on the alarms.
- Input: a period of 0 to 40, outages 0–4 and 36–40, faults at 0 and 36, and alarms at 4 and 40.
  - Right: a pass, since both alarms are where an outage ends. With a period of -1 to 41, the p-value is 1.
  - Seen: a p-value of 0.035, blamed on the alarms.

### For the owner to decide
These follow the rules as they're written, but could hurt a user. README.md doesn't warn of the first four.
1. **Should two events at the very end of a period decide every cascade size?** About 2,000 simulated events of kind a, from 0 to 1000, give a size of 2.04. Add one event of a new kind at 999.999 and an a at 1000, and a's size is 123 and the new kind's is 122,000. Add the new kind at 999.998 and 999.999 instead, and the branching ratio is 334, so all sizes are withheld. The check passes both times, at about 0.9.
2. **Should unwatched time count as time in which a boost was seen to fade?** A deploy at 10 and an alarm at each of 11, 12, … 100, watched from 0 to 100, get no sizes. End the period at 10000.1, with an outage from 100 to 10000, and that extra 0.1 gives the deploy a size of 294,000, from a fade time of 3,203. The check does fail both.
3. **Should an event that's rounded up to closing time be impossible?** If a kind has a rate of 0 while the desk is closed, an event at 16.999 passes, and one at 17 gives a p-value of 0. Over 60 days, with times rounded to about the nearest minute, a true model got 0 in 111 records of 300. Rounding down gave none.
4. **Should the check allow for many thin shifts?** README.md calls it lenient on the events that were fitted. With a shift for each of 365 days and 3 events a day, it failed the fit in 20 records of 20, and the true model in 1.
5. **A slow runaway often gets sizes.** With a rate of 2, a strength of 1.5 and a fade time of 300, watched for 100, 91 records of 200 got a size, typically 1.4, and passed the check. With a strength of 1.1 and a fade time of 50, 51 did. Rule 4 in NOTES.md reads as if that never happens.
6. **A crash that starts its own outage triggers nothing,** even with a `:fixed` fade time. With 20 crashes, each followed by three alarms after the outage, the strength is 0, and the alarms are said to trigger each other. Log each crash 0.001 sooner, and the strength is 6.
7. **A parent that's lost in an outage can make its follow-on impossible.** For a kind with no background rate, and 50 outages of 5 fade times each, the true model got a p-value of 0 in 30 records of 300. Rule 9 says that unwatched time never counts against a model.
8. **Coarse timestamps hide a link, and it can't be named either.** Alarms that follow faults after 0.05 seconds, at a strength of 0.8, are fitted at 0.04 when times are whole seconds. The check does fail that fit. Links between the tied events are refused, which is the open question in NOTES.md.

## 2027-01-09, a second review, at 48fb217
The code hasn't changed, so all of the above still stands. I added the package to a separate program with `stet add`, and tried:
- Wrong models that the check should fail, and true ones on a later period with earlier events, with no background, or near a runaway. The true ones failed at most 3% of the time at the 5% level.
- 23,000 random records of up to 60 kinds, with storms, near ties, and outages and changes on or beside events, under all three fadings. None panicked, overflowed, failed to settle or scored NaN.
- 420 records of 1,000 events or more, against 120 fixed fade times each. No fit lost to one within the watched span, and `:per_kind` never lost to `:common`.
- The speed of `:per_kind`, clockwork events, 100 copied kinds, and a shift for each hour of the week. Nothing took over 10 seconds. README.md's three examples print what they say.

I found three bugs. In each, the check passes a model that's far from a kind's own timing, which rule 6 in NOTES.md rules out. README.md only warns that it can miss a *rare* kind's link to itself.

### Bugs
All three start from 2,000 events of kind "a". The gap before event i, from 1 to 2,000, is -ln(the fractional part of i × 0.6180339887498949), starting at 0. The steady model is `Model(["a"], [1], [[0]], [1])`, and over a period of 0 to 2000 it rightly gets a p-value of 1.

**1. The check passes a model that misses a common kind's bursts.**
- Input: add a storm of 50 events, at 1000 + j × 0.00001 for j from 1 to 50. Call `check_fit` with the steady model.
  - Right: a fail, since 50 came where 0.0005 were expected. As a kind of their own, at a rate of 0.025, the same 50 get 2e-43.
  - Seen: a p-value of 0.177. With random events in place of the 2,000, it passed 110 records of 200.
- Input: simulate `Model(["a", "b"], [1, 0.5], [[0.02, 0], [0, 0.7]], [0.00001, 0.3])` from 0 to 2000, and call `analyze` with its defaults. It fits a's delay as about 0.3, which is 30,000 times out.
  - Right: a fail, blamed on a. About 40 follow-ons show the true delay, and a `:per_kind` fit finds it and scores about 217 higher.
  - Seen: a pass in 99 records of 100.

**2. The check passes a model whose rate in a quiet shift is far out.**
- Input: a period of 0 to 3000, "open" from 0 and "closed" from 2000. Add 50 events, at 2000 + 20 × j for j from 1 to 50. Call `check_fit` with `Model.with_shifts(["a"], ["open", "closed"], [[1, 1e-9]], [[0]], [1])`.
- Right: a fail, by rules 6 and 11, since 50 came while closed and a millionth of one was expected. At a closed rate of 0, the p-value is 0.
- Seen: a p-value of 0.177. Milder cases pass too. With 100 random days and nights of length 10, and a rate of 2 by day, 60 events at night where 0.1 were expected passed 80 records of 100. No events where 30 were expected passed 94.

**3. The check passes a steady model when the rate nearly halves in mid-period.**
- Input: move each time t to t / 1.3 if it's under 1300, and else to 1000 + (t - 1300) / 0.7. Call `check_fit` with the steady model, from 0 to 2000.
- Right: a fail. The halves have 1,303 and 697 events where each expects 1,000, which is over 9 standard deviations out.
- Seen: a p-value of 0.289. Random records at those rates passed 113 times of 200.

### For the owner to decide
README.md or NOTES.md names each of these gaps, but they could hurt a user.
1. **Should a saved fit get back the sizes that were withheld?** Events at 100 × (i / 50)^0.8, for i from 1 to 50, watched from 0 to 100, get no sizes, as the boost wasn't seen to fade. Give that fit's numbers to `Model(…)`, which is the way to load one, and the size is 17.7. There's no way to pass `has_unseen_fade` along.
2. **Should a source thousands of fade times ago make an event certain?** A fit can give alarms a background rate of 0. Take faults at a rate of 0.05, each with 0.8 alarms after 0.01, from 0 to 10000, and add 20 alarms that have no fault. Each is given an old fault as its parent, with a probability of 1, and the check passed 185 records of 200. One alarm before the first fault gives a p-value of 0.
3. **Should a busy record have no families?** With a rate of 1, a strength of 0.8 and a fade time of 1, no single boost beats the background. All 11,052 events were called background, each in a tree of its own, while the same analysis gave a cascade size of 5.6 and background probabilities that add up to 1,964. SPEC.md asks for this, but README.md doesn't warn of it.
4. **Should sizes be given when they're all chance?** 2,000 independent events of 50 kinds, whose true sizes are 1, got a branching ratio of about 0.9 and sizes of 10 to 20, with a p-value of 1, in three records of three. README.md says to merge rare kinds, but nothing in the answer says that it's needed.
