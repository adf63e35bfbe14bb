// Checks the caller's calendar, and finds what it says about any time.

import ./problem { Problem }
import ./timeline { Event, Period }

// The shift is in force from this instant until the next change. A name may come back any number of
// times.
pub data Change { time: F64, shift: Text }

// Time that wasn't watched. An event may fall on either end.
pub data Outage { start: F64, end: F64 }

// Both lists can be in any order, and can reach beyond the period. Outages can overlap.
pub data Calendar { changes: List<Change> = [], outages: List<Outage> = [] }

// A calendar that has been checked, and put in order for searching.
pub type Schedule {
  // As the caller gave it, so that a refusal can name a position in it.
  pub readonly calendar: Calendar,

  changes: List<Change>,

  // This leaves out any that lies within an earlier one, so their ends are in order too.
  outages: List<Outage>,
}
  claim @calendar.is_valid()
  claim are_in_order(@changes, @calendar.changes)
  claim are_outermost(@outages, @calendar.outages)

pub fn Schedule.new(calendar: Calendar) -> Schedule fails Problem {
  claim succeeds == calendar.is_valid()
  claim if succeeds { identical(result.calendar, calendar) }

  for at, outage in calendar.outages {
    if not (outage.start.is_finite() and outage.end.is_finite()) { fail :outage_not_finite(at) }
    if outage.end <= outage.start { fail :invalid_outage(at) }
  }

  Schedule { calendar, changes: in_order(calendar.changes), outages: outermost(calendar.outages) }
}

fn in_order(changes: [Change]) -> List<Change> fails Problem {
  claim succeeds == are_distinct(changes)
  claim if succeeds { are_in_order(result, changes) }

  if changes.find_where(change => not change.time.is_finite()) is some(at) {
    fail :change_not_finite(at)
  }

  sorted = changes.sorted_by(change => change.time)
  for at in 1..sorted.size {
    invariant every later in 1..min(at, sorted.size) { sorted[later - 1].time < sorted[later].time }

    time = sorted[at].time
    if sorted[at - 1].time == time {
      last = changes.find_last_where(change => change.time == time) else panic("it was listed")
      fail :simultaneous_changes(position_of(changes, time), last)
    }
  }

  sorted
}

// Where the caller listed the change that's at a time.
fn position_of(changes: [Change], time: F64) -> Size {
  changes.find_where(change => change.time == time) else panic("the caller listed it")
}

fn outermost(outages: [Outage]) -> List<Outage> {
  proved require every outage in outages { outage.is_valid() }

  claim are_outermost(result, outages)

  sorted = outages.sorted_by(outage => outage.start)
  var kept = List<Outage>()
  for at, outage in sorted {
    invariant are_outermost(kept, sorted[..at])

    if kept.last() is some(last) and outage.end <= last.end { continue }
    kept.push(outage)
  }

  kept
}

// The caller's position of the first change, if a time is before it.
fn Schedule.too_early(self, time: F64) -> Size? {
  claim if not time.is_nan() { (result is none) == @calendar.has_begun(time) }

  first = try @changes.first()
  if time < first.time { position_of(@calendar.changes, first.time) } else { none }
}

// The caller's position of an outage that a time is strictly inside.
fn Schedule.outage_around(self, time: F64) -> Size? {
  claim (result is none)
    == every outage in @calendar.outages { not (outage.start < time < outage.end) }

  begun = @outages.partition_point(outage => outage.start < time)
  if not (begun > 0 and time < @outages[begun - 1].end) { return none }
  @calendar.outages.find(@outages[begun - 1]) else panic("the caller listed it")
}

// The latest change at or before a time.
pub fn Schedule.change_at(self, time: F64) -> read Change? {
  claim every shift: Text {
    @calendar.is_in_force(shift, time) == (result is some(change) and change.shift == shift)
  }

  @changes.get(@changes.partition_point(change => change.time <= time) - 1)
}

// The position among a model's shifts of the one that's in force. A steady model has none, and
// gets 0.
pub fn Schedule.shift_at(self, time: F64, shifts: [Text]) -> Size fails Problem {
  claim succeeds == @calendar.is_known(shifts, time)
  claim if succeeds { @calendar.selects(shifts, time, result) }

  if shifts.is_empty() { return 0 }

  change = @change_at(time) else fail :no_changes
  shifts.find(change.shift) else fail :unknown_shift(position_of(@calendar.changes, change.time))
}

// Returns `shift_at` for each event, and refuses any that's before the first change or strictly
// inside an outage.
pub fn Schedule.shifts_of(self, events: [Event], shifts: [Text]) -> List<Size> fails Problem {
  proved require every event in events { event.time.is_finite() }

  claim succeeds == @calendar.admits(events, shifts)
  claim if succeeds {
    result.size == events.size
      and every index, event in events { @calendar.selects(shifts, event.time, result[index]) }
  }

  if @changes.is_empty() and not shifts.is_empty() { fail :no_changes }

  var found = List<Size>()
  found.reserve(events.size)
  for index, event in events {
    if @too_early(event.time) is some(change) { fail :before_first_change(index, change) }
    if @outage_around(event.time) is some(outage) { fail :inside_outage(index, outage) }

    found.push(@shift_at(event.time, shifts) catch :unknown_shift(change) {
      fail :event_in_unknown_shift(index, change)
    })
  }

  found
}

// Returns a period's stretches, in order. A stretch is watched time with no outage and no change in
// it, and has a length above 0.
pub fn Schedule.watched_stretches(self, period: Period) -> List<Period> fails Problem {
  claim succeeds
    == (@calendar.has_begun(period.start) and any time: F64 { @calendar.watches(period, time) })
  claim if succeeds {
    not result.is_empty() and @calendar.is_cut_into(period, result)
  }

  if @too_early(period.start) is some(change) { fail :period_before_first_change(change) }

  var stretches = List<Period>(), start = period.start
  while start < period.end {
    invariant if not period.start.is_nan() { period.start <= start }
    invariant if period.start.is_nan() { start.is_nan() }
    invariant every stretch in stretches {
      stretch.end <= start and @calendar.is_one_stretch(period, stretch)
    }

    invariant every later, stretch in stretches {
      every earlier in 0..later { stretches[earlier].end <= stretch.start }
    }

    invariant every time: F64 {
      if time < start and @calendar.watches(period, time) {
        any stretch in stretches { stretch.start <= time < stretch.end }
      }
    }

    begun = @outages.partition_point(outage => outage.start <= start)
    if begun > 0 and start < @outages[begun - 1].end {
      start = @outages[begun - 1].end
      continue
    }

    var end = period.end
    if @outages.get(begun) is some(next) and next.start < end { end = next.start }
    changed = @changes.partition_point(change => change.time <= start)
    if @changes.get(changed) is some(next) and next.time < end { end = next.time }

    stretches.push(Period { start, end })
    start = end
  }

  if stretches.is_empty() { fail :no_watched_time }
  stretches
}

pub spec fn Calendar.is_valid(self) -> Bool {
  are_distinct(@changes) and every outage in @outages { outage.is_valid() }
}

spec fn Outage.is_valid(self) -> Bool { @start.is_finite() and @end.is_finite() and @start < @end }

// Whether `sorted` has the same changes, in order of time.
spec fn are_in_order(sorted: [Change], changes: [Change]) -> Bool {
  (every later, change in sorted {
    changes.any(other => identical(other, change))
      and every earlier in 0..later { sorted[earlier].time < change.time }
  }) and every change in changes { sorted.any(other => identical(other, change)) }
}

// Whether `kept` has some of the outages, in order of both ends, and each of the rest lies within
// one.
spec fn are_outermost(kept: [Outage], outages: [Outage]) -> Bool {
  (every later, outage in kept {
    outages.any(other => identical(other, outage)) and every earlier in 0..later {
      kept[earlier].start <= outage.start and kept[earlier].end <= outage.end
    }
  })
    and every outage in outages {
      any outer in kept { outer.start <= outage.start and outage.end <= outer.end }
    }
}

// Whether each change has a finite time of its own.
spec fn are_distinct(changes: [Change]) -> Bool {
  every later, change in changes {
    change.time.is_finite() and every earlier in 0..later { changes[earlier].time != change.time }
  }
}

// Whether there are no changes, or the first is no later than a time.
spec fn Calendar.has_begun(self, time: F64) -> Bool {
  @changes.is_empty() or any change in @changes { change.time <= time }
}

// Whether the calendar is valid, and no event is before its first change or strictly inside an
// outage. A model with these shifts has the changes that it needs, and a rate at each event.
pub spec fn Calendar.admits(self, events: [Event], shifts: [Text]) -> Bool {
  @is_valid()
    and (shifts.is_empty() or not @changes.is_empty())
    and every event in events { @allows(shifts, event.time) }
}

spec fn Calendar.allows(self, shifts: [Text], time: F64) -> Bool {
  @has_begun(time)
    and @is_known(shifts, time)
    and every outage in @outages { not (outage.start < time < outage.end) }
}

// Whether the stretches are in order, and have all of a period's watched time and no other.
pub spec fn Calendar.is_cut_into(self, period: Period, stretches: [Period]) -> Bool {
  (every later, stretch in stretches {
    @is_one_stretch(period, stretch)
      and every earlier in 0..later { stretches[earlier].end <= stretch.start }
  })
    and every time: F64 {
      if @watches(period, time) {
        any stretch in stretches { stretch.start <= time < stretch.end }
      }
    }
}

// Whether a stretch lies in a period and has a length above 0, with no outage and no change in it.
spec fn Calendar.is_one_stretch(self, period: Period, stretch: Period) -> Bool {
  period.start <= stretch.start < stretch.end <= period.end
    and (every outage in @outages { outage.end <= stretch.start or stretch.end <= outage.start })
    and every change in @changes { not (stretch.start < change.time < stretch.end) }
}

// Whether the period has some watched time, and doesn't start before the first change. A model with
// these shifts has a rate for all of that time.
pub spec fn Calendar.covers(self, period: Period, shifts: [Text]) -> Bool {
  @has_begun(period.start) and (any time: F64 { @watches(period, time) }) and every time: F64 {
    if @watches(period, time) { @is_known(shifts, time) }
  }
}

// Whether some watched time in the period begins at this instant.
pub spec fn Calendar.watches(self, period: Period, time: F64) -> Bool {
  period.start <= time < period.end
    and every outage in @outages { not (outage.start <= time < outage.end) }
}

// Whether all of a period's watched time lies between some bounds.
pub spec fn Calendar.only_watches(self, period: Period, bounds: Period) -> Bool {
  every time: F64 {
    if @watches(period, time) { bounds.start <= time < bounds.end }
  }
}

// Whether a shift has some watched time in a period.
pub spec fn Calendar.watches_shift(self, period: Period, shift: Text) -> Bool {
  any time: F64 { @watches(period, time) and @is_in_force(shift, time) }
}

// Whether the latest change at or before a time is to this shift.
pub spec fn Calendar.is_in_force(self, shift: Text, time: F64) -> Bool {
  any change in @changes {
    change.shift == shift
      and change.time <= time
      and every other in @changes { not (change.time < other.time <= time) }
  }
}

// Whether a model with these shifts has a rate at a time.
spec fn Calendar.is_known(self, shifts: [Text], time: F64) -> Bool {
  shifts.is_empty() or any shift in shifts { @is_in_force(shift, time) }
}

// Whether this is the position, among a model's shifts, of the one that's in force at a time.
pub spec fn Calendar.selects(self, shifts: [Text], time: F64, shift: Int) -> Bool {
  if shifts.is_empty() { return shift == 0 }

  0 <= shift < shifts.size and @is_in_force(shifts[shift], time) and every other: Text {
    if @is_in_force(other, time) { other == shifts[shift] }
  }
}
