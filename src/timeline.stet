// Checks the caller's events, and puts them in order of time.

import ./problem { Problem }

// The time can be in any unit, and rates and fade times are then in that unit too.
pub data Event { time: F64, kind: Text }

// The time in which every event was recorded, apart from any outages. It includes both ends.
pub data Period { start: F64, end: F64 }

pub fn Period.length(self) -> F64 { @end - @start }

// An event, with its position in the caller's list and the position of its kind's name. Its shift
// is 0 until it's placed in one.
pub data Entry { event: Size, time: F64, kind: Size, shift: Size = 0 }

pub type Timeline { pub readonly entries: List<Entry>, pub readonly kind_count: Size }
  claim every entry in @entries {
    entry.time.is_finite() and entry.kind < @kind_count and entry.event < @entries.size
  }

  claim every later in 0..@entries.size {
    every earlier in 0..later {
      @entries[earlier].precedes(@entries[later])
        and @entries[earlier].event != @entries[later].event
    }
  }

  claim every event in 0..@entries.size { @entries.any(entry => entry.event == event) }

// Events at the same time stay in the caller's order.
pub fn Timeline.new(events: [Event], kinds: [Text]) -> Timeline fails Problem {
  claim succeeds == are_valid(events, kinds)
  claim if succeeds {
    result.kind_count == kinds.size and result.describes(events, kinds)
  }

  var entries = List<Entry>()
  for index, event in events {
    invariant entries.size == index
    invariant every at, entry in entries {
      entry.event == at and entry.time.is_finite() and entry.describes(events, kinds)
    }

    if not event.time.is_finite() { fail :time_not_finite(index) }
    kind = kinds.find(event.kind) else fail :unknown_kind(index)
    entries.push(Entry { event: index, time: event.time, kind })
  }

  entries.sort_by(entry => entry.time)
  Timeline { entries, kind_count: kinds.size }
}

// Like `new`, for events that all have to lie in a period.
pub fn Timeline.within(period: Period, events: [Event], kinds: [Text]) -> Timeline fails Problem {
  claim succeeds == (period.holds(events) and are_valid(events, kinds))
  claim if succeeds {
    result.kind_count == kinds.size and result.describes(events, kinds)
  }

  if not (period.length() > 0.0 and period.length().is_finite()) { fail :invalid_period }

  timeline = Timeline(events, kinds)
  if events.find_where(event => not (period.start <= event.time <= period.end)) is some(index) {
    fail :outside_period(index)
  }

  timeline
}

// Like `new`, for a list of earlier events, which all have to come before a period.
pub fn Timeline.before(period: Period, earlier: [Event], kinds: [Text]) -> Timeline fails Problem {
  claim succeeds == (period.follows(earlier) and are_valid(earlier, kinds))
  claim if succeeds {
    result.kind_count == kinds.size and result.describes(earlier, kinds)
  }

  timeline = Timeline(earlier, kinds) catch problem {
    fail match problem {
      :time_not_finite(index) => Problem.earlier_time_not_finite(index)
      :unknown_kind(index) => Problem.earlier_unknown_kind(index)
      else => problem
    }
  }

  if earlier.find_where(event => not (event.time < period.start)) is some(index) {
    fail :earlier_not_before_period(index)
  }

  timeline
}

// Gives each entry its event's shift, from a list that's in the caller's order.
pub fn Timeline.place(edit self, shifts: [Size]) {
  require shifts.size == @entries.size

  claim @kind_count == old @kind_count and @entries.size == shifts.size
  claim every at, entry in old @entries {
    identical(@entries[at], Entry { ..entry, shift: shifts[entry.event] })
  }

  for edit entry in @entries { entry.shift = shifts[entry.event] }
}

// The least time between two events that don't tie, or infinity if there are no such two.
pub fn Timeline.shortest_gap(self) -> F64 {
  var shortest = F64.infinity()
  for at in 1..@entries.size {
    gap = @entries[at].time - @entries[at - 1].time
    if gap > 0.0 { shortest = min(shortest, gap) }
  }

  shortest
}

// The names are sorted, so that a fit doesn't depend on the order of the events.
pub fn kinds_of(events: [Event]) -> List<Text> {
  var names = Set<Text>()
  for event in events { names.add(event.kind) }
  names.keys().sorted()
}

// Whether the period has a finite length above 0, and every event lies in it.
pub spec fn Period.holds(self, events: [Event]) -> Bool {
  0.0 < @end - @start < F64.infinity() and every event in events { @start <= event.time <= @end }
}

// Whether every event is strictly before the period's start.
pub spec fn Period.follows(self, events: [Event]) -> Bool {
  every event in events { event.time < @start }
}

// Whether every event has a finite time, and one of the kinds.
pub spec fn are_valid(events: [Event], kinds: [Text]) -> Bool {
  every event in events { event.time.is_finite() and kinds.has(event.kind) }
}

pub spec fn Entry.precedes(self, other: Entry) -> Bool {
  @time < other.time or (@time == other.time and @event < other.event)
}

pub spec fn Timeline.describes(self, events: [Event], kinds: [Text]) -> Bool {
  @entries.size == events.size and every entry in @entries { entry.describes(events, kinds) }
}

spec fn Entry.describes(self, events: [Event], kinds: [Text]) -> Bool {
  @event < events.size
    and identical(@time, events[@event].time)
    and @kind < kinds.size
    and kinds[@kind] == events[@event].kind
}
