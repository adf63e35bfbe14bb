// Checks all that a call was given about events and time, and places each event in its shift.
//
// If several things are wrong, the caller hears of the first in this order: the period, the events,
// the earlier events, the calendar, the watched time, and the events' places in the calendar.

import ./calendar { Calendar, Schedule }
import ./model { Model }
import ./problem { Problem }
import ./timeline { Event, Mark, Period, Timeline, are_valid }
import ./watch { Watch, watched_shifts }

// What was seen in a period, with each kind and shift given by its position among a model's.
pub data Record {
  period: Period,
  watch: Watch,
  timeline: Timeline,

  // The events from before the period, in order of time. They're in no shift.
  earlier: List<Mark> = [],
}

// A record, and the names that its fitted model will have. Both lists are sorted.
pub data FitInput { kinds: List<Text>, shifts: List<Text>, record: Record }

// The input for scoring or checking a model.
pub fn for_model(
  model: Model,
  events: [Event],
  period: Period,
  earlier: [Event],
  calendar: Calendar,
) -> Record fails Problem {
  claim if succeeds {
    result.timeline.describes(events, model.kinds)
      and is_placed(result.timeline, calendar, model.shifts)
      and are_among(result.earlier, earlier, model.kinds)
  }

  marks = marks_within(period, events, model.kinds)
  earlier_marks = marks_before(period, earlier, model.kinds)
  record = record_of(events, marks, model.kinds, period, Schedule(calendar), model.shifts)
  Record { ..record, earlier: earlier_marks }
}

// The input for a fit, which takes its kinds from the events and its shifts from the watched time.
pub fn for_fit(events: [Event], period: Period, calendar: Calendar) -> FitInput fails Problem {
  kinds = kinds_of(events)
  marks = marks_within(period, events, kinds)
  if events.is_empty() { fail :no_events }

  schedule = Schedule(calendar)
  shifts = watched_shifts(schedule, period)
  record = record_of(
    events, marks, kinds, period, schedule, shifts,
  ) catch :event_in_unknown_shift(event, change) {
    fail :event_in_unwatched_shift(event, change)
  }

  FitInput { kinds, shifts, record }
}

// The input for finding causes, which takes no period.
pub fn for_causes(model: Model, events: [Event], calendar: Calendar) -> Timeline fails Problem {
  claim if succeeds {
    result.describes(events, model.kinds) and is_placed(result, calendar, model.shifts)
  }

  marks = marks_of(events, model.kinds)
  Timeline(marks, Schedule(calendar).shifts_of(events, model.shifts), model.kinds.size)
}

fn record_of(
  events: [Event],
  marks: [Mark],
  kinds: [Text],
  period: Period,
  schedule: Schedule,
  shifts: [Text],
) -> Record fails Problem {
  proved require are_marks_of(marks, events, kinds)

  watch = Watch(schedule, period, shifts)
  Record {
    period,
    watch,
    timeline: Timeline(marks, schedule.shifts_of(events, shifts), kinds.size),
  }
}

// The names are sorted, so that a fit doesn't depend on the order of the events.
fn kinds_of(events: [Event]) -> List<Text> {
  var names = Set<Text>()
  for event in events { names.add(event.kind) }
  names.keys().sorted()
}

// The marks are in the caller's order.
fn marks_of(events: [Event], kinds: [Text]) -> List<Mark> fails Problem {
  claim succeeds == are_valid(events, kinds)
  claim if succeeds { are_marks_of(result, events, kinds) }

  var marks = List<Mark>()
  marks.reserve(events.size)
  for index, event in events {
    if not event.time.is_finite() { fail :time_not_finite(index) }
    kind = kinds.find(event.kind) else fail :unknown_kind(index)
    marks.push(Mark { time: event.time, kind })
  }

  marks
}

// Like `marks_of`, for events that all have to lie in a period.
fn marks_within(period: Period, events: [Event], kinds: [Text]) -> List<Mark> fails Problem {
  claim succeeds == (period.holds(events) and are_valid(events, kinds))
  claim if succeeds { are_marks_of(result, events, kinds) }

  if not (period.length() > 0.0 and period.length().is_finite()) { fail :invalid_period }

  marks = marks_of(events, kinds)
  if marks.find_where(mark => not (period.start <= mark.time <= period.end)) is some(index) {
    fail :outside_period(index)
  }

  marks
}

// The marks of some earlier events, which all have to come before a period, in order of time.
fn marks_before(period: Period, earlier: [Event], kinds: [Text]) -> List<Mark> fails Problem {
  claim succeeds == (period.follows(earlier) and are_valid(earlier, kinds))
  claim if succeeds { are_among(result, earlier, kinds) }
  claim if succeeds { is_permutation(result, marks_of(earlier, kinds)) }
  claim if succeeds {
    every at in 1..result.size { result[at - 1].time <= result[at].time }
  }

  var marks = marks_of(earlier, kinds) catch problem {
    fail match problem {
      :time_not_finite(index) => Problem.earlier_time_not_finite(index)
      :unknown_kind(index) => Problem.earlier_unknown_kind(index)
      else => problem
    }
  }

  if earlier.find_where(event => not (event.time < period.start)) is some(index) {
    fail :earlier_not_before_period(index)
  }

  marks.sort_by(mark => mark.time)
  marks
}

spec fn are_marks_of(marks: [Mark], events: [Event], kinds: [Text]) -> Bool {
  marks.size == events.size and every at, mark in marks { is_mark_of(mark, events[at], kinds) }
}

// Whether each mark is that of one of the events.
spec fn are_among(marks: [Mark], events: [Event], kinds: [Text]) -> Bool {
  every mark in marks {
    any event in events { is_mark_of(mark, event, kinds) }
  }
}

spec fn is_mark_of(mark: Mark, event: Event, kinds: [Text]) -> Bool {
  mark.time.is_finite()
    and identical(mark.time, event.time)
    and mark.kind < kinds.size
    and kinds[mark.kind] == event.kind
}

// Whether each entry has the shift that's in force at its time.
spec fn is_placed(timeline: Timeline, calendar: Calendar, shifts: [Text]) -> Bool {
  every entry in timeline.entries { calendar.selects(shifts, entry.time, entry.shift) }
}
