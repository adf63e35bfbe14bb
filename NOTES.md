# Notes

## Rules that must always hold
1. An event's proposed parent is strictly earlier than it. Events at the same instant never trigger each other, so a known parent may not be at its event's own instant either.
2. Every event lies in exactly one family tree, the same as its parent's, and each tree starts with one background event.
3. An event's parent is its likeliest source, and it's called background exactly when no earlier event is likelier. A parent that I name has a probability of 1, however unlikely the model finds it, and no answer contradicts it. Links change no other event's cause or probabilities, nor the fitted model, the check or the cascade sizes.
4. I'm never given a cascade size for a process that would grow without limit, or one that rests on a fitted boost that wasn't seen to fade. The exceptions are a slow runaway that's fitted as one that settles, a boost that only fades during an outage inside the watched span, and a fit whose numbers I load as a new model.
5. The fit is the one that makes my events likeliest, whatever order I list them in and whatever unit of time I use. The exception is that a kind that only occurs where an outage starts or the period ends gets no strength to trigger anything.
6. Given the earlier events, the check fails a model that made my events about as often as its level says, however many kinds and shifts it has. It fails one that's far from them, in the timing between kinds or in any kind's own timing: soon after its own events, over a long part of the period, or in a shift. The exceptions are that it can fail a true model for coarse timestamps (including one that's rounded up to closing time) or a parent that's lost in an outage, and a fit for having many thin shifts. And it can pass a fit whose strengths rest on chance or on the period's last events, a slow runaway, or a model whose only source for an event is long faded. README.md has the milder errors that it can miss.
7. Bad input is refused with a reason. No event is dropped, and no answer is NaN.
8. The check never passes a model under which my events are impossible. An impossible event gives a p-value of 0, even when a tie made it so.
9. Time that I didn't watch never counts for or against a model. The exceptions are that the follow-ons of a parent that's lost in an outage count against it, and can be impossible, and that an outage inside the watched span counts toward how long a fade time may be.
10. Calendars that say the same thing give the same answers, to the fit's precision, however they're ordered or cut up. One shift throughout, with no outages, gives the answers of no calendar. Two outages that touch say that the instant between them was watched, so one outage over both is a different calendar.
11. An event at the instant when an outage ends never counts toward too many soon after another event, and counts twice against too few. The same goes for one that shares its instant with any other, or comes just as its kind's background rate rises.

## Other rules
**Input**
- The period includes both its ends. Nothing before its start boosts anything unless it's given as an earlier event.
- Outages may overlap. A parent may lie before one, and cascade sizes still count the follow-ons in it.
- A lone instant, such as the one between two outages that touch, adds no watched time, and doesn't lengthen the watched span.
- Two changes at one instant are refused even if they're to the same shift. An event or a period's start before the first change is refused even for a steady model.
- A fit refuses an empty list of events, and an event in a shift that has no watched time in the period. A model can be checked or scored on an empty list.
- A link with a negative position is refused like any other that isn't in my list. A refusal names the link, or both that conflict, by position in my list of links.
- If several things are wrong, I hear of the first in this order: the period, the events, the earlier events, the calendar, the watched time, an event's place in the calendar, and a fixed fade time.
- A rate or an expected count beyond the range of floats fails with `:overflow`.

**The fit**
- A boost fades exponentially. Real aftershocks fade by a power law, so the check may reject a fit to a long catalog of them.
- Fade times are searched from the shortest time between two events, or 2^-52 of the watched span if that's longer. An outage hides short delays, so if watching resumes after any event, the search starts from about 1/230 of that shortest time.
- A fade time within 1 part in 100,000 of the watched span, which is the search's precision, means that the boost wasn't seen to fade. One for a kind that nothing triggers means nothing.

**Causes and trees**
- The background wins a tie with an earlier event. If two parents are equally likely, the one whose kind is first in the model wins. Of one kind's events at the same instant, the last in my list wins.
- An event can be called background with a probability under a half, when many weak boosts together outweigh it.
- An event that comes when its kind's rate is 0 is called background, with a probability of 1, unless I name its parent. A boost only counts as 0 after 1e308 fade times.
- Trees are in the order of their first events' times.

**Cascade sizes**
- Sizes are all given or all withheld, even if some kinds' cascades would be finite. One beyond the range of floats is given as infinity.
- Absurd strengths, such as 1e200 twice in a cycle, can make the branching ratio come out too high. That error may only ever withhold sizes.

**The check**
- Its overall p-value is the smallest of any kind times the number of kinds, and at most 1.
- A silence that's too long fails a kind anywhere in the period. Its count over the whole period, or over all of a shift's watched time, can fail it even if it comes just once.
- "Soon after" is tried on every scale, and one near tie isn't enough to fail a model. The check doesn't judge what comes soon after an event from before the period.
- A part of the period is any run of 64 equal slices of the watched time. Toward too many in a part, a kind's events count once for each instant, and not at all where an outage ends or the period starts.
- An event with none of its shift's watched time next to it never counts toward too many in that shift.
- An event at the very instant of a change counts against too few in both shifts, and only counts toward too many in the new one if its kind's rate falls. The new one is then allowed as many such events as the old one's background would bring in the shortest time between any two events.
