// Fits self-exciting Hawkes processes to typed event times. It separates background arrivals from
// follow-ons, and gives each event its likely cause.

pub module

import ./src/calendar as calendars
import ./src/cascades
import ./src/causes
import ./src/check/verdict
import ./src/fit/fitting
import ./src/forest
import ./src/input
import ./src/intensity
import ./src/links as known
import ./src/model
import ./src/problem
import ./src/timeline

pub type Calendar = calendars.Calendar
pub type Cause = causes.Cause
pub type Change = calendars.Change
pub type Check = verdict.Check
pub type Event = timeline.Event
pub type Period = timeline.Period
pub type Fading = fitting.Fading
pub type Forest = forest.Forest
pub type KindCheck = verdict.KindCheck
pub type Link = known.Link
pub type Model = model.Model
pub type Outage = calendars.Outage
pub type Problem = problem.Problem
pub type Withheld = cascades.Withheld

// All that `analyze` finds.
pub data Analysis { model: Model, check: Check, forest: Forest, cascade_sizes: List<F64>? }

// Fits a model to the events, checks it, and works out their family trees and its cascade sizes.
// The calendar has any shifts and outages, and may reach beyond the period. `links` has any parents
// that are known, and only the trees use them.
pub fn analyze(
  events: [Event],
  period: Period,
  fading: Fading = :common,
  calendar: Calendar = Calendar {},
  links: [Link] = [],
) -> Analysis fails Problem {
  claim succeeds
    == (fit(events, period, fading, calendar) returns found
      and check_fit(found, events, period, [], calendar) returns _
      and family_trees(found, events, calendar, links) returns _)
  claim if succeeds {
    identical(result.model, fit(events, period, fading, calendar))
  }

  claim if succeeds {
    identical(result.check, check_fit(result.model, events, period, [], calendar))
  }

  claim if succeeds { causes.parents_are_earlier(result.forest.causes, events) }
  claim if succeeds { known.are_obeyed(links, result.forest.causes) }
  claim if succeeds {
    identical(result.forest, family_trees(result.model, events, calendar, links))
  }

  claim if succeeds { identical(result.cascade_sizes, cascade_sizes(result.model)) }
  claim if succeeds and result.cascade_sizes is not none { branching_ratio(result.model) < 1.0 }

  fitted = fit(events, period, fading, calendar)
  Analysis {
    check: check_fit(fitted, events, period, [], calendar),
    forest: family_trees(fitted, events, calendar, links),
    cascade_sizes: cascade_sizes(fitted),
    model: fitted,
  }
}

// Finds the model that makes the events likeliest. They can be in any order, and the model's kinds
// are their names, sorted. Its shifts are those of the calendar's that have watched time, sorted.
pub fn fit(
  events: [Event],
  period: Period,
  fading: Fading = :common,
  calendar: Calendar = Calendar {},
) -> Model fails Problem {
  claim if succeeds {
    not events.is_empty() and period.holds(events) and timeline.are_valid(events, result.kinds)
  }

  claim if succeeds {
    calendar.admits(events, result.shifts) and calendar.covers(period, result.shifts)
  }

  claim if succeeds {
    every shift: Text {
      result.shifts.has(shift) == calendar.watches_shift(period, shift)
    }
  }

  // No cascade size rests on a boost whose fade time was fitted and reached the period's length, or
  // that of any other bounds around the watched time.
  claim if succeeds and fading is not :fixed(_) and cascade_sizes(result) is not none {
    every bounds: Period {
      if bounds == period or calendar.only_watches(period, bounds) {
        every row in result.strengths {
          every target, strength in row {
            if strength > 0.0 { result.fade_times[target] < bounds.length() }
          }
        }
      }
    }
  }

  claim if succeeds and fading is :fixed(_) { not result.has_unseen_fade }

  fitting.fit(events, period, fading, calendar)
}

// How well a model explains some events, for comparing it with another model. Higher is better, and
// it's negative infinity if an event came when the model gave its kind a rate of 0. `earlier` has
// any events from before the period, in any order. They boost its rates, and aren't scored. The
// calendar doesn't apply to them.
pub fn log_likelihood(
  model: Model,
  events: [Event],
  period: Period,
  earlier: [Event] = [],
  calendar: Calendar = Calendar {},
) -> F64 fails Problem {
  claim if succeeds { is_good_input(model, events, period, earlier, calendar) }
  claim if is_good_input(model, events, period, earlier, calendar) { succeeds or fails :overflow }

  intensity.log_likelihood(model, input.for_model(model, events, period, earlier, calendar))
}

// How many times larger each generation of follow-ons is than the last, in the long run. At 1 or
// more, the process grows without limit.
pub fn branching_ratio(model: Model) -> F64 { cascades.branching_ratio(model) }

// For each of the model's kinds, the expected size of a cascade that starts with one such event,
// counting that event. It's none if the process would grow without limit, or if a fitted boost
// wasn't seen to fade, and `why_withheld` says which.
pub fn cascade_sizes(model: Model) -> List<F64>? {
  claim (result is not none)
    == (branching_ratio(model) < 0.999_999_999 and not model.has_unseen_fade)
  claim if result is some(sizes) {
    sizes.size == model.kinds.size
      and sizes.all(size => size >= 1.0)
      and cascades.adds_up(model, sizes)
  }

  cascades.cascade_sizes(model)
}

// Why a model gets no cascade sizes, or none if it gets them. If both reasons apply, it's growth
// without limit.
pub fn why_withheld(model: Model) -> Withheld? {
  claim if cascade_sizes(model) returns sizes { (result is none) == (sizes is not none) }
  claim (result is some(:grows_without_limit)) == not (branching_ratio(model) < 0.999_999_999)

  cascades.why_withheld(model)
}

// Returns the likeliest source of each event, in the order that the events were given. A model with
// shifts needs a calendar, which says which background rate was in force. `links` has any parents
// that are known, in any order. Those are certain, and the other events' causes don't change.
pub fn likely_causes(
  model: Model,
  events: [Event],
  calendar: Calendar = Calendar {},
  links: [Link] = [],
) -> List<Cause> fails Problem {
  claim if succeeds {
    timeline.are_valid(events, model.kinds)
      and calendar.admits(events, model.shifts)
      and known.are_valid(links, events)
  }

  claim if timeline.are_valid(events, model.kinds)
      and calendar.admits(events, model.shifts)
      and known.are_valid(links, events) {
    succeeds or fails :overflow
  }

  claim if succeeds { causes.parents_are_earlier(result, events) }
  claim if succeeds { known.are_obeyed(links, result) }
  claim if succeeds and input.for_causes(model, events, calendar) returns in_order {
    every entry in in_order.entries {
      known.give_parent_to(links, entry.event)
        or causes.is_explained(model, in_order.entries, entry, result[entry.event])
    }
  }

  known.impose(links, events, causes.find(model, input.for_causes(model, events, calendar)))
}

// Good links are never refused, and every event that they give no parent keeps its cause and its
// probabilities.
pub proof fn links_change_no_other_cause(
  model: Model,
  events: [Event],
  calendar: Calendar,
  links: [Link],
) {
  require known.are_valid(links, events)

  claim if likely_causes(model, events, calendar, []) returns guessed {
    likely_causes(model, events, calendar, links) returns linked and every event, cause in guessed {
      known.give_parent_to(links, event) or identical(linked[event], cause)
    }
  }
}

// Gives each event its likeliest source, and gathers the events into family trees. An event with a
// known parent goes in that parent's tree, along with its own follow-ons.
pub fn family_trees(
  model: Model,
  events: [Event],
  calendar: Calendar = Calendar {},
  links: [Link] = [],
) -> Forest fails Problem {
  claim succeeds == (likely_causes(model, events, calendar, links) returns _)
  claim if succeeds { causes.parents_are_earlier(result.causes, events) }
  claim if succeeds { known.are_obeyed(links, result.causes) }
  claim if succeeds {
    identical(result.causes, likely_causes(model, events, calendar, links))
  }

  in_order = input.for_causes(model, events, calendar)
  forest.gather(in_order, known.impose(links, events, causes.find(model, in_order)))
}

// Checks a model against some events by rescaling time. The check is lenient on the events that the
// model was fitted to, so it's stronger on others. `earlier` has any events from before the period,
// in any order. They boost its rates, and aren't checked. The calendar doesn't apply to them.
pub fn check_fit(
  model: Model,
  events: [Event],
  period: Period,
  earlier: [Event] = [],
  calendar: Calendar = Calendar {},
) -> Check fails Problem {
  claim if succeeds { is_good_input(model, events, period, earlier, calendar) }
  claim if is_good_input(model, events, period, earlier, calendar) { succeeds or fails :overflow }

  // A model under which an event is impossible passes at no level.
  claim if succeeds {
    every kind in 0..model.kinds.size {
      if verdict.rules_out(model, kind, events, earlier, calendar) { not (result.p_value > 0.0) }
    }
  }

  verdict.check(model, events, period, earlier, calendar)
}

spec fn is_good_input(
  model: Model,
  events: [Event],
  period: Period,
  earlier: [Event],
  calendar: Calendar,
) -> Bool {
  period.holds(events)
    and period.follows(earlier)
    and timeline.are_valid(events, model.kinds)
    and timeline.are_valid(earlier, model.kinds)
    and calendar.admits(events, model.shifts)
    and calendar.covers(period, model.shifts)
}
