# hawkes
Faults, aftershocks and replies come in bursts, because each one makes more of them likely. Give this package timestamped events of several kinds, and the period that you watched. It fits a model of such bursts, called a Hawkes process, and checks the fit. It tells you what triggers what, each event's likely parent, and how large a burst gets.

## A first analysis
In your own project, run `stet add DIR local/hawkes`, where DIR is this folder. Save this program as src/main.stet, and run it with `stet run src/main.stet`.

```stet
import local/hawkes { Event, Period }

fn main() {
  var events = List<Event>()
  for time in [3.0, 21.0, 26.0, 58.0, 90.0] { events.push(Event { time, kind: "fault" }) }
  for time in [3.2, 21.4, 21.5, 58.1, 75.0] { events.push(Event { time, kind: "alarm" }) }

  analysis = hawkes.analyze(events, Period { start: 0.0, end: 100.0 })
  if not analysis.check.passes() { Console.print("The model doesn't fit these events.") }

  if analysis.model.strength("fault", "alarm") is some(strength) {
    Console.print("A fault triggers {strength.to_fixed(1)} alarms.")
  }

  if analysis.forest.causes[5].parent is some(parent) {
    Console.print("The first alarm came from the fault at {events[parent].time}.")
  }

  match analysis.cascade_sizes {
    some(sizes) => for kind, size in sizes {
      Console.print("{analysis.model.kinds[kind]}: {size.to_fixed(1)}")
    }
    none => if hawkes.why_withheld(analysis.model) is some(reason) {
      Console.print("There are no cascade sizes, because {reason}.")
    }
  }
}
```

It prints:

    A fault triggers 0.8 alarms.
    The first alarm came from the fault at 3.
    alarm: 1.0
    fault: 1.8

Events can be in any order and any unit of time, and the answers name an event by its position in your list. Before you rely on one, read its [warnings](#reading-the-answers). For a fuller report on a CSV file, run `stet run demo/main.stet` in this folder.

## The model
An event either comes by itself, from the **background**, or is a **follow-on** of an earlier event, which is its **parent**. A **cascade** is an event with its follow-ons, their follow-ons and so on. The cascade of a background event is a **family tree**.

The rate of each kind is its background rate, plus this **boost** from every earlier event:

    strength[source][target] / fade_time[target] * exp(-age / fade_time[target])

So a **strength** is how many targets one source triggers directly, and a **fade time** is their mean delay. The **branching ratio** is the long-run growth from one generation of follow-ons to the next. At 1 or more, the process is a **runaway**, which grows without limit.

The **check** asks whether a model could have made your events. For each kind, it measures time by how many events the model expects, which is called **rescaled** time. A **gap** is the rescaled time from one event of that kind to the next, so a right model has random gaps with a mean of 1. The **p-value** says about how often a right model would look this wrong, and the check fails if that's under its **level**, which is 0.05 unless you give another.

## Shifts and outages
Office hours look like triggering, and so does a logger that goes down. Give a calendar of them, with either list or both, in any order:

```stet
import local/hawkes { Calendar, Change, Event, Outage, Period }

fn main() {
  events = [1.0, 3.0, 5.0, 7.0, 9.0, 14.0, 21.0, 29.0].map(time => Event { time, kind: "mail" })
  calendar = Calendar {
    changes: [
      Change { time: 0.0, shift: "open" },
      Change { time: 10.0, shift: "closed" },
      Change { time: 20.0, shift: "open" },
    ],
    outages: [Outage { start: 22.0, end: 28.0 }],
  }

  model = hawkes.analyze(events, Period { start: 0.0, end: 30.0 }, calendar: calendar).model
  for shift in model.shifts {
    if model.background_rate("mail", shift) is some(rate) {
      Console.print("{shift}: {rate.to_fixed(1)} an hour")  // closed: 0.1, open: 0.5
    }
  }
}
```

A shift is in force from its change until the next. Each kind gets a background rate in each shift, and all shifts share the strengths and fade times. A model with shifts needs the calendar in every call that takes one. A **steady** model has no shifts, and keeps its one rate throughout.

Nothing is expected in an outage, and the rest of the period is the **watched time**. An event may fall on either end of an outage, so two outages that touch allow an event between them. Boosts carry on across a change, and go on fading through an outage. A calendar may reach beyond the period, so one can serve a fit and a later check.

## Known parents
A reply quotes its mail, and a ticket names its alarm. Give such **links** by their positions in your list of events, as in `analyze(events, period, links: [Link { event: 3, parent: 1 }])`. They can be in any order, and may repeat. A known parent is certain, even at a strength of 0, and the event joins its tree with its own follow-ons.

## The calls
| Call | What it gives |
|-|-|
| `analyze(events, period, fading, calendar, links)` | The `model`, `check`, `forest` and `cascade_sizes` below, in one call |
| `fit(events, period, fading, calendar)` | The likeliest `Model`: its `kinds`, sorted by name, and their `background_rates`, `strengths` and `fade_times`. If the calendar has changes, `background_rates` is empty, and it has the watched `shifts`, sorted by name, and `shift_rates[kind][shift]` |
| `check_fit(model, events, period, earlier, calendar)` | A `p_value` and `passes(level)`. In `by_kind`, each kind has its own `p_value`, its `gaps`, and their Kolmogorov-Smirnov `distance` from those of a right model |
| `likely_causes(model, events, calendar, links)` | Each event's `parent` (none for background), with its `probability` and `background_probability` |
| `family_trees(model, events, calendar, links)` | Those `causes`, with the `trees`, each event's `children`, and its tree in `tree_of` |
| `cascade_sizes(model)` | The expected size of a cascade from each kind, counting its first event, or none if they're withheld |
| `why_withheld(model)` | `:grows_without_limit`, or else `:not_seen_to_fade`, or none if there are sizes |
| `branching_ratio(model)` | The branching ratio |
| `log_likelihood(model, events, period, earlier, calendar)` | A score for comparing models, in which higher is better |
| `Model(kinds, background_rates, strengths, fade_times)`, `Model.with_shifts(kinds, shifts, shift_rates, strengths, fade_times)` | A model from numbers that you already have |
| `model.background_rate(kind, shift)`, `model.strength(from, to)` | One number, by name, or none if the model lacks that name |
| `model.boost(source, target, age)` | One boost, with the kinds given by position. It's 0 unless the age is above 0 |

You can leave out `fading`, `earlier`, `calendar` and `links`. `fading` is `:common` (the default) for one fitted fade time, `:per_kind` for one for each kind of follow-on, or `:fixed(time)`. `earlier` has events from before the period, in any order. They boost the rates in it, but they aren't scored or counted, they have no gaps, and the calendar doesn't apply to them.

### Bad input
A call fails with a `Problem` that says what's wrong. That type gains cases as the package takes new input, so give a `match` on it an `else`. These are refused:
- An event whose time isn't finite, or whose kind the model lacks.
- A period without a finite length above 0, an event outside it, or an earlier event that isn't strictly before it.
- A calendar with a time that isn't finite, two changes at one instant, or an outage that doesn't end after it starts, even if that's beyond the period.
- An event strictly inside an outage, a period with no watched time, or an event or a period's start before the first change.
- A model with shifts, if the calendar has no changes, or if the model lacks the shift that's in force at an event or for some watched time.
- A link with a position that isn't in the list or a parent that isn't strictly earlier, or two links that give one event different parents.

### Speed
On four cores, `analyze` takes about 1 second for 100,000 events of 3 kinds, and 20 seconds for a million of 10 kinds. Many kinds are slow: 10,000 events take 3 seconds with 200 kinds, and 25 with 500. A calendar of 24 shifts, 10,000 changes and 1,000 outages makes 100,000 events take up to about 2.5 times as long. With 1,000 shifts they take 2 seconds, and with 10,000, about 7. A million links add almost nothing.

## Reading the answers
Read the warnings on [every answer](#every-answer), and then those on the one that you're holding: [the fitted model](#the-fitted-model), [cascade sizes](#cascade-sizes), [parents and trees](#parents-and-trees), [a check that fails](#a-check-that-fails) or [a check that passes](#a-check-that-passes).

### Every answer
- **Each pair of kinds needs data.** Chance coincidences become small strengths, which add up, with nothing in the answer to say so. A true branching ratio of 0.6 was fitted as 0.67 from 100,000 events of 50 kinds, and as 1.0 from 10,000 of 200. And 2,000 independent events of 50 kinds got cascade sizes of 10 and more, and passed the check. Merge rare kinds.
- **Each shift needs data.** A rate that rests on a few events is rough, and a kind that never came in a shift gets a rate of 0 there. With many thin shifts, such as 365 of 3 events each, the check usually fails even a fit of the right form on its own events. Merge short shifts.
- **Events at one instant never trigger each other.** So coarse timestamps hide prompt follow-ons, and a strength of 0.8 with a delay of 0.05 seconds was fitted as 0.04 from whole seconds. A link between such events is refused too. Give times that are much finer than the delay, or leave that link out.
- **The background is taken to be steady within each shift.** A rhythm, a trend or a hidden common cause looks like triggering, so put what you know of in the calendar.
- **The follow-ons of events lost in an outage go unexplained.** They're put down to the background or to another parent, and count against a true model. That matters when outages are frequent beside the fade time. If their kind has no background rate, the check can call them impossible, so give it a small one before you check.
- **Only the parents and trees use your links,** so don't expect them to mend a fit. If you link every ticket to a mail, `analyze` can still fit a strength of 0 from mail to tickets, and give a mail's cascade a size of 1. The check can still call a linked event impossible.

### The fitted model
- **A crash that starts its own outage triggers nothing.** A kind that only occurs where an outage starts or the period ends gets no strength, even with a `:fixed` fade time, and its follow-ons seem to trigger each other. Start the outage a little after the crash.
- **Watch for much longer than a boost lasts.** The search for a fade time stops at the **watched span**, which runs from the first watched time to the last. If it ends there for a kind that something triggers, the strengths may be far too low, and the model has `has_unseen_fade`.

### Cascade sizes
Sizes are withheld from a runaway, and from a model that has `has_unseen_fade`. Some records with no triggering lose their sizes that second way: about 1 in 10 with one kind, and more with few events or `:per_kind`. A `:fixed` fit never does.
- **Two events at a period's very end can decide every size.** A rare kind that comes just before the end, with another event straight after, gets a huge strength. That can inflate or withhold all the sizes while the check passes, so merge or leave out such a kind, or move the end.
- **A slow runaway often keeps its sizes,** and passes the check, because it's fitted as a process that settles. Distrust them if a fade time is more than a small share of the watched span.
- **An outage inside the span counts as time in which a boost could fade.** So a moment's watching after a long outage can turn withheld sizes into huge ones. End the period where that outage starts, or compare the fade time with the time that you really watched.
- **A saved fit gets back the sizes that were withheld.** `Model(…)` and `Model.with_shifts(…)` never set `has_unseen_fade`. Save it beside the numbers, and ignore the sizes if it was true.

### Parents and trees
- **A busy record can have no families.** The background competes with each earlier event singly, so every event can be called background while the cascade size is 5. Add up `background_probability` to see how many really are, and give `links` for the parents that you know.
- **A very old source can be named as certain.** If a kind's background rate is 0, as a fit can make it, an event with no real source gets a parent from however long ago, with a probability of 1, and the check may pass. Compare the parent's age with the fade time, or give the kind a small background rate.

### A check that fails
The check fails a kind whose gaps look wrong, or that has too long a silence. It also fails one that comes far more or less often than expected: over the whole period, over a long part of it, in one of the model's shifts, or soon after any kind, including itself. In that last case, it's the kind that follows whose p-value falls. But a true model can fail too:
- **Whatever you leave out counts against the model.** Give the `earlier` events, so that their follow-ons are explained, and put every outage in the calendar.
- **Rounded times count against it.** Ties within a kind look like wrong gaps, and a quiet shift may be blamed for a busy one's events. Round times down, to a fine step that your changes of shift fall on.
- **An impossible event gives a p-value of 0,** for its kind and overall. That's one whose kind has no background rate in its shift, and that comes after nothing that triggers it, however long ago, even in `earlier`. It can be a follow-on that's rounded to the time of its only source, an event that's rounded up to closing time, or one in a shift where the fit never saw its kind. Give finer times, or a small background rate.
- **Small records fail a little too often.** With only a few events, a true model fails up to about 9% of the time at the 5% level.

### A check that passes
**The check is lenient on the events that were fitted.** Run `check_fit` on a later period for a stronger one.

**It can miss an error in how one kind follows another.** To find these, compare models by `log_likelihood`, such as a `:common` fit with a `:per_kind` one:
- There are few follow-ons, or the delay is only a few times out. With 90 follow-ons, a delay that was 3 times out was caught in about 85% of records. A strength that isn't there needs about 20 expected follow-ons to show.
- The delay is as long as the time between the source's events, or longer, since the check only looks back to the latest one.
- The follow-ons have the same timestamps as their sources, since ties between kinds don't count against a model.
- Two sources come together, and the model has the wrong one.

**It can miss an error in a kind's own timing.** To find these, plot the running total of a kind's `gaps`, which should rise by about 1 for each event, or add shifts and compare by `log_likelihood`:
- A kind triggers itself with under about 8 prompt follow-ons, or is wrongly said to with under about 20 expected. It takes many more if the delay isn't far shorter than the usual time between its events, or if the follow-ons share their timestamps with other events.
- The rate changes only mildly. Among 2,000 events, a half that was 20% too busy was always caught, and 10% seldom. A tenth of the period has to be about 50% out.
- A change is short or repeating, and isn't a shift, since the shortest part that's counted is 1/64 of the watched time.
- A shift is empty, but expects under about 10 events, or a few more if there are many shifts or kinds. A steady model has no shifts to judge, even with a calendar.

## What's proved, and what's tested
### Proved
The rules below are proved. That a fit is the likeliest model, that a rate, a score or a probability has the right value, and that a call never panics are only tested.

**Parents and trees**
- An event's proposed parent is strictly earlier than it.
- Every event lies in exactly one family tree, once, and its parent is in the same one. A tree's first event is its only background event. An event's children are the events that name it as their parent.
- An event that you link has the parent that you gave, with a probability of 1 and a background probability of 0. Every other event has exactly the cause and the probabilities that it has with no links.
- An event with no link is called background exactly when no earlier event's boost is above the background rate that's in force. Otherwise its parent is the earlier event with the largest boost, and ties go as NOTES.md says. This is proved of the boosts and rates as they're computed, rounding included.

**Cascade sizes**
- Sizes are given exactly when the model's branching ratio is under 0.999999999 and it doesn't have `has_unseen_fade`. Otherwise `why_withheld` gives the reason. Computing the ratio is only tested.
- A `:common` or `:per_kind` fit gets no sizes if a kind that something triggers has a fitted fade time as long as the watched span, and a `:fixed` fit never has `has_unseen_fade`. That the search gets that far for a boost that doesn't fade, and that other fits keep their sizes, are only tested.

**Models and the check**
- Every model has distinct kinds and shifts, finite rates and strengths of 0 or more, and finite fade times above 0. A fitted one has exactly the shifts with watched time in its period.
- All of a period's watched time is found, once, with the shift that's in force, and no unwatched time is. How the fit, the score and the check then use it is only tested.
- An event at the instant when any outage ends is given a count of 0 toward too many soon after another event. Adding up those counts is only tested.
- If an event is impossible under a model, the check's overall p-value is never above 0. That it's exactly 0, and that `passes` then says no, are only tested.
- `analyze` gives the model that `fit` gives for the same arguments, with that model's own check, trees and sizes, of which only the trees take the links. It fails only if one of those calls does.

**Bad input**
- Each call refuses all that [Bad input](#bad-input) lists, as far as it takes that input.
- Scoring, checking and finding causes refuse nothing else, except with `:overflow`. It's only tested that `:overflow` takes absurd numbers, that `fit` and `analyze` accept good input, and that a refusal names the right event, change, outage or link.

### Checked on every call
Each cascade size is at least 1, and equals its first event plus its follow-ons' cascades, to ten digits, or else the call panics. So a slip in computing the branching ratio can't give finite sizes to a model whose true ratio is above 1.0000000001. The sums aren't checked if a size is infinite.

### Only tested
- Scores, probabilities, rescaled times and the check's counts are compared with slow versions. Calendars that say the same thing give the same answers, and extreme models give no NaN.
- Fits are compared with a slow fit, and with simulations of up to 250,000 events. For up to 20 kinds, or 3,000 shifts, no rate or strength can be changed for the better.
- The search for a fade time could miss a very narrow peak of the score, so it's compared with many fixed fade times.
- Branching ratios and sizes are compared with exact arithmetic, simulations, and known answers for up to 70 kinds.
- The check's p-values are compared with published tables and cases worked by hand. It fails a true model about as often as its level says, and fails ones that are far out in each way that it judges.
- Trees, their events and each event's children are in order of time.

## Changing the package
hawkes.stet has the calls and their claims. In src/, input.stet checks what they're given, fit/ finds a model, and check/ judges one, for the reasons in its reasons.stet. NOTES.md has the rules to keep, and tests/README.md says where each is tested.
