// The caller's events, and the timeline that has them in order of time.

// The time can be in any unit, and rates and fade times are then in that unit too.
pub data Event { time: F64, kind: Text }

// The time in which every event was recorded, apart from any outages. It includes both ends.
pub data Period { start: F64, end: F64 }

pub fn Period.length(self) -> F64 { @end - @start }

// An event that has been checked, with the position of its kind's name.
pub data Mark { time: F64, kind: Size }

// The same, with its position in the caller's list and that of the shift that it's in.
pub data Entry { event: Size, time: F64, kind: Size, shift: Size }

pub type Timeline { pub readonly entries: List<Entry>, pub readonly kind_count: Size }
  claim every entry in @entries {
    entry.time.is_finite() and entry.kind < @kind_count and entry.event < @entries.size
  }

  claim every later in 0..@entries.size {
    every earlier in 0..later {
      @entries[earlier].precedes(@entries[later])
        and @entries[earlier].event != @entries[later].event
    }
  }

  claim every event in 0..@entries.size { @entries.any(entry => entry.event == event) }

// Takes each event's mark and shift, in the caller's order. Events at the same time stay in it.
pub fn Timeline.new(marks: [Mark], shifts: [Size], kind_count: Size) -> Timeline {
  require shifts.size == marks.size
  proved require every mark in marks { mark.time.is_finite() and mark.kind < kind_count }

  claim result.kind_count == kind_count and result.entries.size == marks.size
  claim every entry in result.entries { identical(entry, entry_of(entry.event, marks, shifts)) }

  var entries = List.filled_by(marks.size, event => entry_of(event, marks, shifts))
  entries.sort_by(entry => entry.time)
  Timeline { entries, kind_count }
}

fn entry_of(event: Size, marks: [Mark], shifts: [Size]) -> Entry {
  Entry { event, time: marks[event].time, kind: marks[event].kind, shift: shifts[event] }
}

// The least time between two events that don't tie, or infinity if there are no such two.
pub fn Timeline.shortest_gap(self) -> F64 {
  var shortest = F64.infinity()
  for at in 1..@entries.size {
    gap = @entries[at].time - @entries[at - 1].time
    if gap > 0.0 { shortest = min(shortest, gap) }
  }

  shortest
}

// Whether the period has a finite length above 0, and every event lies in it.
pub spec fn Period.holds(self, events: [Event]) -> Bool {
  0.0 < @end - @start < F64.infinity() and every event in events { @start <= event.time <= @end }
}

// Whether every event is strictly before the period's start.
pub spec fn Period.follows(self, events: [Event]) -> Bool {
  every event in events { event.time < @start }
}

// Whether every event has a finite time, and one of the kinds.
pub spec fn are_valid(events: [Event], kinds: [Text]) -> Bool {
  every event in events { event.time.is_finite() and kinds.has(event.kind) }
}

pub spec fn Entry.precedes(self, other: Entry) -> Bool {
  @time < other.time or (@time == other.time and @event < other.event)
}

pub spec fn Timeline.describes(self, events: [Event], kinds: [Text]) -> Bool {
  @kind_count == kinds.size
    and @entries.size == events.size
    and every entry in @entries { entry.describes(events, kinds) }
}

spec fn Entry.describes(self, events: [Event], kinds: [Text]) -> Bool {
  @event < events.size
    and identical(@time, events[@event].time)
    and @kind < kinds.size
    and kinds[@kind] == events[@event].kind
}
