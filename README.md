# hawkes
Faults, aftershocks and replies come in bursts, because each one makes more of them likely. Give this package timestamped events of several kinds, and the period that you watched. It fits a Hawkes process, checks the fit, and tells you what triggers what, each event's likely parent, and how large a cascade gets.

Add it with `stet add DIR local/hawkes`, where DIR is this folder.

```stet
import local/hawkes { Event, Period }

fn main() {
  var events = List<Event>()
  for time in [3.0, 21.0, 26.0, 58.0, 90.0] { events.push(Event { time, kind: "fault" }) }
  for time in [3.2, 21.4, 21.5, 58.1, 75.0] { events.push(Event { time, kind: "alarm" }) }

  analysis = hawkes.analyze(events, Period { start: 0.0, end: 100.0 })
  if not analysis.check.passes() { Console.print("The model doesn't fit these events.") }

  if analysis.model.strength("fault", "alarm") is some(strength) {
    Console.print("A fault triggers {strength.to_fixed(1)} alarms.")  // 0.8
  }

  if analysis.forest.causes[5].parent is some(parent) {
    Console.print("The first alarm came from the fault at {events[parent].time}.")  // 3
  }

  match analysis.cascade_sizes {
    some(sizes) => for kind, size in sizes {
      Console.print("{analysis.model.kinds[kind]}: {size.to_fixed(1)}")  // alarm: 1.0, fault: 1.8
    }
    none => if hawkes.why_withheld(analysis.model) is some(reason) {
      Console.print("There are no cascade sizes, because {reason}.")
    }
  }
}
```

Events can be in any order and any unit of time, and the answers name an event by its position in your list. demo/main.stet reads a CSV file and prints a full report with a family tree. Build it with `stet build demo/main.stet -o tmp/demo`.

## Shifts and outages
Office hours look like triggering, and so does a logger that goes down. Give a calendar of them, with either list or both, in any order:

```stet
import local/hawkes { Calendar, Change, Event, Outage, Period }

fn main() {
  events = [1.0, 3.0, 5.0, 7.0, 9.0, 14.0, 21.0, 29.0].map(time => Event { time, kind: "mail" })
  calendar = Calendar {
    changes: [
      Change { time: 0.0, shift: "open" },
      Change { time: 10.0, shift: "closed" },
      Change { time: 20.0, shift: "open" },
    ],
    outages: [Outage { start: 22.0, end: 28.0 }],
  }

  model = hawkes.analyze(events, Period { start: 0.0, end: 30.0 }, calendar: calendar).model
  for shift in model.shifts {
    if model.background_rate("mail", shift) is some(rate) {
      Console.print("{shift}: {rate.to_fixed(1)} an hour")  // closed: 0.1, open: 0.5
    }
  }
}
```

A shift is in force from its change until the next, and the first change can't be after the period's start. Each kind gets a background rate in each shift. Nothing is expected in an outage, and an event may fall on either end of one, but not inside. So two outages that touch allow an event between them, and one outage over both doesn't. Boosts carry on across a change, and go on fading through an outage.

A calendar may reach beyond the period, so one can serve a fit and a later check. A model with shifts needs it in every call that takes one, and is refused where it lacks the shift that's in force.

## Known parents
A reply quotes its mail, and a ticket names its alarm. Give those links to `analyze`, `likely_causes` or `family_trees`, in any order, with or without a calendar. Each has an event and its parent, by their positions in your list:

```stet
import local/hawkes { Event, Link, Model }

fn main() {
  events = [1.0, 1.2, 1.5, 9.0, 9.1].map(time => Event { time, kind: "mail" })
  model = Model(["mail"], [0.5], [[0.8]], [1.0])
  Console.print("{hawkes.family_trees(model, events).trees}")  // [[0, 1, 2], [3, 4]]

  forest = hawkes.family_trees(model, events, links: [Link { event: 3, parent: 1 }])
  Console.print("{forest.trees}")  // [[0, 1, 2, 3, 4]]
}
```

A known parent is certain, even at a strength of 0, so the cause has a probability of 1 and a background probability of 0. The event joins that parent's tree with its own follow-ons, and every other event keeps its cause and its probabilities.

**The fitted model, the check and the cascade sizes don't use the links.** If you link every ticket to a mail, `analyze` can still fit a strength of 0 from mail to tickets, and give a mail's cascade a size of 1. And the check can still call a linked event impossible.

A link may be given twice. A position that isn't in your list is refused, and so are two links that give one event different parents. **So is a parent that isn't strictly earlier than its event,** even if coarse timestamps made the tie. Leave that link out, or give finer times.

## The model
The rate of each kind is its background rate in the shift that's in force, plus this boost from every earlier event:

    strength[source][target] / fade_time[target] * exp(-age / fade_time[target])

So a strength is how many targets one source triggers directly, and a fade time is their mean delay.

| Call | What it gives |
|-|-|
| `analyze(events, period, fading, calendar, links)` | The `model`, `check`, `forest` and `cascade_sizes` below, in one call |
| `fit(events, period, fading, calendar)` | The likeliest `Model`: its `kinds`, sorted by name, and their `background_rates`, `strengths` and `fade_times`. If the calendar has changes, `background_rates` is empty, and it has the watched `shifts`, sorted by name, and `shift_rates[kind][shift]` |
| `check_fit(model, events, period, earlier, calendar)` | A `p_value`, `passes(level = 0.05)`, and each kind's rescaled gaps and Kolmogorov-Smirnov distance |
| `likely_causes(model, events, calendar, links)` | Each event's `parent` (none for background), with its `probability` and `background_probability` |
| `family_trees(model, events, calendar, links)` | Those `causes`, with the `trees`, each event's `children`, and its tree in `tree_of` |
| `cascade_sizes(model)` | The expected size of a cascade from each kind, counting its first event, or none if they're withheld |
| `why_withheld(model)` | `:grows_without_limit`, or else `:not_seen_to_fade`, or none if there are sizes |
| `branching_ratio(model)` | The long-run growth from one generation to the next. At 1 or more, it's without limit |
| `log_likelihood(model, events, period, earlier, calendar)` | A score for comparing models |
| `Model(kinds, background_rates, strengths, fade_times)` | A steady model from parameters that you already have. It has its one rate in every shift |
| `Model.with_shifts(kinds, shifts, shift_rates, strengths, fade_times)` | The same, with a rate for each kind in each shift |
| `model.background_rate(kind, shift)` | One background rate, by name, or none if the model lacks the kind or the shift |
| `model.boost(source, target, age)` | What one event adds to a rate, with the kinds given by position. It's 0 unless the age is above 0 |

`fading` is `:common` (the default) for one fitted fade time, `:per_kind` for one for each kind of follow-on, or `:fixed(time)`. `earlier` is an optional list of events from strictly before the period, in any order. They boost the rates in it, but aren't scored or counted, and have no gaps. `calendar` is optional too, and doesn't apply to them. `links` is optional as well. Bad input fails with a `Problem` that says what's wrong. It gains cases as the package takes new input, so give a `match` on it an `else`.

## Reading the answers
- **Each pair of kinds needs data.** Chance coincidences become small strengths, which add up. With 50 kinds and 100,000 events, a true branching ratio of 0.6 was fitted as 0.67, and with 200 kinds and 10,000 events, as 1.0. Sizes can then be all chance, with nothing in the answer to say so: 2,000 independent events of 50 kinds got sizes of 10 and more, and passed the check. Merge rare kinds.
- **Two events at a period's very end can decide every size.** A rare kind that comes just before the end, with another event straight after, gets a huge strength. That can inflate or withhold all the sizes while the check passes, so merge or leave out such a kind, or move the end.
- **Each shift needs data.** A rate that rests on a few events is rough. A kind that never came in a shift gets a rate of 0 there, so the check may call a later one impossible. With many thin shifts, such as 365 with 3 events each, the check usually fails the fit on its own events, even if it has the right form. Merge short shifts.
- **The background is taken to be steady within each shift.** A rhythm that you leave out of the calendar still looks like triggering, and so does a trend or a hidden common cause.
- **The follow-ons of events lost in an outage go unexplained.** They're put down to the background or to another parent, and count against a true model. That matters when outages are frequent beside the fade time. If their kind has no background rate, they can even be impossible, so give it a small one before you check.
- **A crash that starts its own outage triggers nothing.** A kind that only occurs where an outage starts or the period ends gets no strength, even with a `:fixed` fade time, and its follow-ons seem to trigger each other. Start the outage a little after the crash.
- **Watch for much longer than a boost lasts.** The search for a fade time stops at the watched span, from the start of the first watched stretch to the end of the last. If it ends there for a kind that something triggers, the strengths may be far too low, so the model has `has_unseen_fade` and gets no cascade sizes. Some records with no triggering lose their sizes that way: about 1 in 10 with one kind, and more with few events or `:per_kind`. A slow runaway often keeps its sizes and passes the check, when the search ends short of the limit, so distrust them if a fade time is more than a small share of the span. A `:fixed` fit never loses its sizes for this reason.
- **An outage inside the span counts as time in which a boost could fade.** So a moment's watching after a long outage can turn withheld sizes into huge ones. End the period where that outage starts, or compare the fade time with the time that you really watched.
- **A saved fit gets back the sizes that were withheld.** `Model(…)` and `Model.with_shifts(…)` never set `has_unseen_fade`. Save it beside the numbers, and ignore the sizes if it was true.
- **A busy record can have no families.** The background competes with each earlier event singly, so every event can be called background while the cascade size is 5. Add up `background_probability` to see how many really are, and give `links` for the parents that you know.
- **A very old source can be named as certain.** If a kind's background rate is 0, as a fit can make it, an event with no real source gets a parent from however long ago, with a probability of 1, and the check may pass. Compare the parent's age with the fade time, or give the kind a small background rate.
- **Coarse timestamps hide a prompt link.** Events at one instant never trigger each other, and can't be linked, so a strength of 0.8 with a delay of 0.05 seconds was fitted as 0.04 from whole seconds. Give times that are much finer than the delay.
- **The check is lenient on the events that were fitted.** Run `check_fit` on a later period for a stronger one. Give it the `earlier` events too, or their follow-ons count against the model. So do outages that aren't in the calendar, and the ties within a kind that coarse timestamps make. With only a few events, a true model fails up to about 9% of the time at the 5% level.
- **An impossible event gives a p-value of 0,** for its kind and overall. That's one whose kind has no background rate in its shift, and that comes after nothing that triggers it. A boost never fades to 0, so a source counts however long ago it was, and so does one in `earlier`. **A tie can make an event impossible:** events at one instant never trigger each other, so a follow-on that's rounded to the time of its only source gives a true model a p-value of 0. **So can rounding up to closing time,** if the kind's rate is 0 while you're closed. Round times down, to a step that your changes of shift fall on, or a quiet shift may be blamed for a busy one's events.
- **A pass doesn't confirm every link.** The check fails a kind that comes far more or less often than expected soon after another kind, and that lowers the p-value of the kind that follows. But it can still miss:
  - A link with few follow-ons, or a delay that's only a few times out. With 90 follow-ons, a delay that was 3 times out was caught in about 85% of records. A link that isn't there needs about 20 expected follow-ons to show.
  - A delay that's as long as the gaps between the source's events, or longer, since it only looks back to the latest one.
  - A link whose follow-ons have the same timestamps as their sources, since ties between kinds don't count against a model.
  - The wrong one of two sources that come together.

  For those, compare models by `log_likelihood`, such as a `:common` fit with a `:per_kind` one.
- **Nor does a pass confirm all of a kind's own timing.** The check fails a kind that comes far more or less often than expected soon after its own events, over any long part of the watched time, or in one of the model's shifts. But it can still miss:
  - A kind's link to itself with under about 8 prompt follow-ons, or one that isn't there with under about 20 expected. It takes many more if the delay isn't far shorter than the kind's usual gaps, or if the follow-ons share their timestamps with other events.
  - A mild change of rate. Among 2,000 events, a half that was 20% too busy was always caught, and 10% seldom. A tenth of the period has to be about 50% out.
  - A short or repeating change that isn't a shift, since the shortest part that's counted is 1/64 of the watched time.
  - An empty shift that expects under about 10 events, or a few more if there are many shifts or kinds. A steady model has no shifts to judge, even with a calendar.

  For those, plot the running total of a kind's `gaps`, which should rise by about 1 for each event, or add shifts and compare by `log_likelihood`.
- **Speed.** On four cores, `analyze` takes about 1 second for 100,000 events of 3 kinds, and 20 seconds for a million of 10 kinds. Many kinds are slow: 10,000 events take 3 seconds with 200 kinds, and 25 with 500. A calendar of 24 shifts, 10,000 changes and 1,000 outages makes 100,000 events take up to about 2.5 times as long. With 1,000 shifts they take 2 seconds, and with 10,000, about 7. A million links add almost nothing.

## What's proved, and what's tested
The rules below are proved. The proofs don't show that a fit is the likeliest model, that a rate, a score or a probability has the right value, or that a call never panics. Those are only tested.

**Causes and trees**
- An event's proposed parent is strictly earlier than it.
- Every event lies in exactly one family tree, once, and its parent is in the same one. A tree's first event is its only background event. An event's children are the events that name it as their parent.
- An event that you link has the parent that you gave, with a probability of 1 and a background probability of 0. Every other event has exactly the cause and the probabilities that it has with no links.
- An event with no link is called background exactly when no earlier event's boost is above the background rate that's in force. Otherwise its parent is the earlier event with the largest boost, and ties go as NOTES.md says. This is proved of the boosts and rates as they're computed, rounding included.

**Cascade sizes**
- Sizes are given exactly when the branching ratio is under 0.999999999 and the model doesn't have `has_unseen_fade`. Otherwise `why_withheld` gives the reason, which is growth without limit if both apply. Computing the ratio is only tested. It's the ratio of the model, so a real runaway that's fitted too low still gets sizes.
- A `:common` or `:per_kind` fit gets no sizes if a kind that something triggers has a fitted fade time as long as the watched span. A `:fixed` fit never loses its sizes that way. That the search gets that far for a boost that doesn't fade, and that other fits keep their sizes, are only tested.

**Models and the check**
- Every model has distinct kinds and shifts, finite rates and strengths of 0 or more, and finite fade times above 0.
- A fitted model has exactly the shifts with watched time in its period.
- An event at the instant when any outage ends is marked as one that can't count toward too many soon after another event. That the counts then leave it out is only tested.
- All of a period's watched time is found, once, with the shift that's in force, and no unwatched time is. How the fit, the score and the check then use it is only tested.
- If an event is impossible under a model, the check's overall p-value is never above 0. That it's exactly 0, and that `passes` then says no, are only tested.
- `analyze` gives the model that `fit` gives for the same arguments, with that model's own check, trees and sizes. Only the trees depend on the links. It fails only if one of those calls does.

**Bad input.** Every call refuses:
- An event whose time isn't finite, or whose kind the model lacks.
- A period without a finite length above 0, an event outside it, or an earlier event that isn't strictly before it.
- A calendar with a time that isn't finite, two changes at one instant, or an outage that doesn't end after it starts.
- An event strictly inside an outage, a period with no watched time, or an event or a period's start before the first change.
- A model with shifts, if the calendar has no changes, or if the model lacks the shift that's in force at an event or for some watched time.
- A link with a position that isn't in the list or a parent that isn't strictly earlier, or two links that give one event different parents.

Scoring, checking and finding causes refuse nothing else, except with `:overflow`. It's only tested that `:overflow` takes absurd numbers, that `fit` and `analyze` accept good input, and that a refusal names the right event, change, outage or link.

**One rule is checked on every call,** which would panic if it failed: each cascade size is at least 1, and equals its first event plus its follow-ons' cascades, to ten digits. So a slip in computing the branching ratio can't give finite sizes to a model whose true ratio is above 1.0000000001. The sums aren't checked if a size is infinite.

**The rest is only tested:**
- Ratios and sizes are compared with exact whole-number arithmetic, with simulated families, and with processes of up to 70 kinds whose answers are known.
- Likelihoods, probabilities and rescaled times are compared with a slow version that visits every pair of events, for up to 20 kinds, and with earlier events for 3. Extreme models are tested to give no NaN.
- With a calendar, they're compared with a slow version that steps through the watched time, and no fitted rate or strength can be changed for the better. Reordering a calendar, cutting it up without changing which instants were watched, or adding unwatched time at a period's ends changes no answer, and one shift throughout gives those of no calendar. Simulated office hours and outages are fitted and checked.
- Fits are compared with a slow fit of another kind, and with simulated processes of up to 250,000 events. For up to 20 kinds, or 3,000 shifts, no rate or strength can be changed for the better. Analyses of up to 5,000 shifts are timed.
- The fade time is found by a numerical search, which could miss a very narrow peak of the likelihood. It's compared with many fixed fade times, on short records and on long ones with bursts on two time scales.
- The check's p-values are compared with published tables and cases worked by hand. It's tested to fail a true model about as often as its level says, and to fail wrong ones, including any with a silence or a number of events that has almost no chance, or with a prompt link that's missing, 100 times out or from the wrong kind. The same goes for a kind's link to itself, a long part of the period, or one of up to 40 shifts that's far out. Its counts after each kind and in parts of the period are compared with slow versions, and it's tried on rounded times.
- Trees, their events and each event's children are in order of time.
