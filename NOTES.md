# Notes

## Open questions
None.

## Rules that must always hold
1. An event's proposed parent is strictly earlier than it. Events at the same instant never trigger each other, so a known parent may not be at its event's own instant either.
2. Every event lies in exactly one family tree, the same as its parent's, and each tree starts with one background event.
3. An event is called background exactly when no earlier event is a likelier source. Otherwise its parent is the likeliest one. A parent that I name is certain, so it's the likeliest however unlikely the model finds it, even at a strength of 0.
4. I'm never given a cascade size for a process that would grow without limit, or one that rests on a fitted boost that wasn't seen to fade. The exceptions are a slow runaway that's fitted as one that settles, a boost that only fades during an outage inside the watched span, and a fit whose numbers I load as a new model.
5. The fit is the one that makes my events likeliest, whatever order I list them in and whatever unit of time I use. The exception is that a kind that only occurs where an outage starts or the period ends gets no strength to trigger anything.
6. Given the earlier events, the check fails a model that made my events about as often as its level says, however many kinds and shifts it has. It fails one that's far from them, in the timing between kinds or in any kind's own timing: soon after its own events, over a long part of the period, or in a shift. The exceptions are that it can fail a true model for coarse timestamps (including one that's rounded up to closing time) or a parent that's lost in an outage, and a fit for having many thin shifts. And it can pass a fit whose strengths rest on chance or on the period's last events, a slow runaway, or a model whose only source for an event is long faded. README.md has the milder errors that it can miss.
7. Bad input is refused with a reason. No event is dropped, and no answer is NaN.
8. The check never passes a model under which my events are impossible. An impossible event gives a p-value of 0, even when a tie made it so.
9. Time that I didn't watch never counts for or against a model. The exceptions are that the follow-ons of a parent that's lost in an outage count against it, and can be impossible, and that an outage inside the watched span counts toward how long a fade time may be.
10. Calendars that say the same thing give the same answers, to the fit's precision, however they're ordered or cut up. One shift throughout, with no outages, gives the answers of no calendar. Two outages that touch say that the instant between them was watched, so an event may fall on it, and one outage over both is a different calendar.
11. Every rule here holds with a calendar too, and with known links.
12. No answer contradicts a link that I gave. The event has that parent, with a probability of 1 and a background probability of 0, and brings its own follow-ons into that parent's tree.
13. Every event that I give no parent keeps the cause and the probabilities that it has with no links. The fitted model, the check and the cascade sizes don't use the links.
14. An event at the instant when an outage ends never counts toward too many soon after another event.

## Other rules
- The period includes both its ends. An event outside it is refused, and nothing before its start boosts anything unless it's given as an earlier event. An earlier event only adds to the rates, so the check doesn't judge what comes soon after it.
- A calendar may reach beyond the period, and it doesn't apply to the earlier events. All of it has to be valid, even the part that's beyond.
- A shift is in force from the instant of its change until the next change. Causes, their probabilities, the score and the whole check use the background rate in force at each instant, and a steady model has its one rate in every shift.
- Each kind has a background rate in each shift. All shifts share the strengths and fade times, and boosts carry on across a change. A fitted model has the shifts with watched time in its period, sorted by name.
- No event is expected in an outage, so the rescaled clock stands still. Boosts go on fading through it, a parent may lie before it, and cascade sizes still count the follow-ons in it. Outages may overlap, and an event may fall on either end of one.
- A calendar is refused for a time that isn't finite, two changes at one instant (even to the same shift), or an outage that doesn't end after it starts.
- An event strictly inside an outage is refused, and so is a period with no watched time. A lone instant, such as the one between two outages that touch, adds no watched time. If there are changes, so is an event or a period's start before the first, even for a steady model.
- A model with shifts is refused if it's given no changes, or lacks a shift that's in force at an event or for some watched time. A fit refuses an event in a shift that has no watched time in the period.
- A boost fades exponentially. Real aftershocks fade by a power law, so the check may reject a fit to a long catalog of them.
- A fit of no events is refused. A model can still be checked or scored on none.
- A model refuses an event of a kind that it doesn't have.
- Fade times are searched from the shortest gap between events (or 2^-52 of the watched span, if that's longer) up to the watched span. That runs from the start of the first watched stretch to the end of the last, and a lone instant isn't a stretch. One within 1 part in 100,000 of that upper end, which is the search's precision, means that the boost wasn't seen to fade. One for a kind that nothing triggers means nothing, and withholds no sizes.
- An outage hides short delays, so the likeliest fade time can be shorter than every gap. If watching resumes after any event, the search starts from about 1/230 of the shortest gap.
- Links may be in any order, and giving one twice is the same as giving it once.
- A link is refused for a position that isn't in my list, including a negative one, or a parent that isn't strictly earlier than its event. So are two links that give one event different parents. The refusal names the link, or both, by position in my list of links.
- The background competes with each earlier event singly, and wins a tie. So an event can be called background with a probability under a half, when many weak boosts together outweigh it.
- If two parents are equally likely, the one whose kind is first in the model wins. Of one kind's events at the same instant, the last in the caller's list wins.
- An event that comes when its kind's rate is 0 is called background, with a probability of 1, unless I name its parent. The check calls it impossible either way. A boost never fades to 0, so a kind with no background rate gets a parent however long ago that was, up to 1e308 fade times.
- Trees are in the order of their first events' times.
- Cascade sizes are all given or all withheld, even if some kinds' cascades would be finite.
- Absurd strengths, such as 1e200 twice in a cycle, can make the branching ratio come out too high. That error may only ever withhold sizes.
- A branching ratio within a billionth of 1 counts as 1, since rounding could put it on either side.
- The check also fails a kind with a silence that's too long, anywhere in the period, so an outage that isn't in the calendar counts against a model. Its overall p-value is the smallest of any kind times the number of kinds, and at most 1.
- The check also fails a kind that comes far more or less often than the model expects over the whole period, even if it comes just once.
- The check also fails a kind that comes far more or less often than the model expects soon after another kind, or soon after its own events. "Soon" is tried on every scale, and runs from that kind's latest event. One near tie isn't enough to fail a model.
- In judging that timing, an event that shares its instant with any other never counts toward too many, and counts twice against too few. That makes up for the follow-ons that coarse timestamps turn into ties. The same goes for an event at the very instant when an outage ends, or when its kind's background rate rises.
- The check also fails a kind that comes far more or less often than the model expects over a part of the period. A part is any run of 64 equal slices of the watched time. Toward too many in a part, a kind's events count once for each instant, and not at all where an outage ends or the period starts.
- The check also fails a kind that comes far more or less often than the model expects in one of the model's shifts, over all of that shift's watched time, even if it comes just once. A steady model has no shifts to judge, whatever the calendar says. An event with none of its shift's watched time next to it never counts toward too many there.
- An event at the very instant of a change may have caused it, or been rounded up to it. So it counts against too few in both shifts, and only counts toward too many in the new one if its kind's rate falls. The new one is then allowed as many such events as the old one's background would bring in the shortest gap between any two events.
- A rate or an expected count beyond the range of floats fails with `:overflow`. A cascade size beyond it, which takes absurd strengths, is given as infinity.
