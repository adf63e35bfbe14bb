// The time in a period that was watched. No event is expected at any other.

import ./boosts { faded_share }
import ./calendar { Calendar, Schedule }
import ./problem { Problem }
import ./timeline { Entry, Period }

// Watched time in one shift, which is given by its position among a model's.
pub data Stretch { start: F64, end: F64, shift: Size }

// The stretches are in order, and each has a length above 0.
pub type Watch {
  pub readonly stretches: List<Stretch>,

  // The watched time in each shift. A steady model counts as having one.
  pub readonly lengths: List<F64>,
}
  claim not @stretches.is_empty() and are_in_order(@stretches)

// Stretches that touch in one shift are joined, so that how a calendar is cut up can't alter any
// rounding.
pub fn Watch.new(schedule: Schedule, period: Period, shifts: [Text]) -> Watch fails Problem {
  spec calendar = schedule.calendar

  claim succeeds == calendar.covers(period, shifts)
  claim if succeeds { result.describes(calendar, period, shifts) }

  unjoined = schedule.watched_stretches(period)
  var stretches = List<Stretch>()
  for at, next in unjoined {
    invariant if at > 0 {
      stretches.last() is some(last) and last.end == unjoined[at - 1].end
    }

    invariant if at == 0 { stretches.is_empty() }
    invariant are_in_order(stretches)
    invariant every done in unjoined[..at] {
      any stretch in stretches { stretch.start <= done.start and done.end <= stretch.end }
    }

    shift = schedule.shift_at(next.start, shifts)
    prove Stretch { start: next.start, end: next.end, shift }.is_watched(calendar, period, shifts)
    if stretches.last() is some(last) and last.end == next.start and last.shift == shift {
      stretches[stretches.size - 1].end = next.end
    } else {
      stretches.push(Stretch { start: next.start, end: next.end, shift })
    }
  }

  var lengths = List.filled(max(shifts.size, 1), 0.0)
  for stretch in stretches { lengths[stretch.shift] += stretch.end - stretch.start }
  Watch { stretches, lengths }
}

// The names of the shifts that have watched time in a period, sorted.
pub fn watched_shifts(schedule: Schedule, period: Period) -> List<Text> fails Problem {
  claim if succeeds {
    every shift: Text {
      result.has(shift) == schedule.calendar.watches_shift(period, shift)
    }
  }

  spec calendar = schedule.calendar

  stretches = schedule.watched_stretches(period)
  var names = Set<Text>()
  for at, stretch in stretches {
    invariant every shift: Text {
      names.has(shift) == any done in stretches[..at] { calendar.is_in_force(shift, done.start) }
    }

    if schedule.change_at(stretch.start) is some(change) { names.add(change.shift) }
  }

  prove every stretch in stretches { calendar.watches(period, stretch.start) }
  prove every shift: Text {
    if names.has(shift) { calendar.watches_shift(period, shift) }
  }

  prove every shift: Text {
    if calendar.watches_shift(period, shift) { names.has(shift) }
  }

  names.keys().sorted()
}

// From the start of the first stretch to the end of the last.
pub fn Watch.span(self) -> F64 { @stretches[@stretches.size - 1].end - @stretches[0].start }

// Whether watched time comes straight after an instant.
pub fn Watch.goes_on_from(self, time: F64) -> Bool {
  begun = @stretches.partition_point(stretch => stretch.start <= time)
  begun > 0 and time < @stretches[begun - 1].end
}

// The stretch that has the time just before an instant, if that was watched.
pub fn Watch.leading_up_to(self, time: F64) -> Stretch? {
  claim if result is some(stretch) {
    stretch.start < time <= stretch.end and @stretches.any(other => identical(other, stretch))
  }

  stretch = try @stretches.get(@stretches.partition_point(other => other.start < time) - 1)
  if time <= stretch.end { stretch } else { none }
}

// Whether an outage ends after an instant, with watched time to follow.
pub fn Watch.resumes_after(self, time: F64) -> Bool {
  any at, stretch in @stretches {
    time < stretch.start and (at == 0 or @stretches[at - 1].end < stretch.start)
  }
}

// Visits some entries, which are in order of time, each with the share of its follow-ons that would
// be seen. Its loops have no branches, so that they run on vectors.
pub inline fn Watch.each_seen_share(self, entries: [Entry], fade_time: F64, visit: fn(Entry, F64)) {
  ahead = @shares_from_starts(fade_time)

  // The entries that are left come no sooner than the start of the stretch that has this end.
  var left = entries[..], end = -F64.infinity()
  for at, next in @stretches {
    count = left.partition_point(entry => entry.time < next.start)
    for entry in left[..count] {
      later_share = ahead[at] * ((entry.time - next.start) / fade_time).exp()
      visit(entry, faded_share(max(end - entry.time, 0.0), fade_time) + later_share)
    }

    (left, end) = (left[count..], next.end)
  }

  for entry in left {
    visit(entry, faded_share(max(end - entry.time, 0.0), fade_time))
  }
}

// The share of follow-ons that would be seen, for an event at the start of each stretch.
fn Watch.shares_from_starts(self, fade_time: F64) -> List<F64> {
  var shares = @stretches.map(stretch => faded_share(stretch.end - stretch.start, fade_time))
  for at in reverse 1..shares.size {
    kept = ((@stretches[at - 1].start - @stretches[at].start) / fade_time).exp()
    shares[at - 1] += kept * shares[at]
  }

  shares
}

// Whether the stretches have all of a period's watched time and no other, each in its shift.
pub spec fn Watch.describes(self, calendar: Calendar, period: Period, shifts: [Text]) -> Bool {
  (every stretch in @stretches { stretch.is_watched(calendar, period, shifts) })
    and every time: F64 {
      if calendar.watches(period, time) { @stretches.any(stretch => stretch.has(time)) }
    }
}

spec fn are_in_order(stretches: [Stretch]) -> Bool {
  every later, stretch in stretches {
    stretch.start < stretch.end
      and every earlier in 0..later { stretches[earlier].end <= stretch.start }
  }
}

spec fn Stretch.has(self, time: F64) -> Bool { @start <= time < @end }

// Whether all of a stretch was watched, in its shift.
spec fn Stretch.is_watched(self, calendar: Calendar, period: Period, shifts: [Text]) -> Bool {
  period.start <= @start < @end <= period.end and every time: F64 {
    if @has(time) {
      calendar.watches(period, time) and calendar.selects(shifts, time, @shift)
    }
  }
}

// The span is no longer than any bounds that have all of the watched time between them.
pub proof fn Watch.span_is_least(
  self,
  calendar: Calendar,
  period: Period,
  shifts: [Text],
  bounds: Period,
) {
  require @describes(calendar, period, shifts), calendar.only_watches(period, bounds)
  require period.start.is_finite(), period.end.is_finite()

  claim 0.0 < @span() <= bounds.length()

  (first, last) = (@stretches[0], @stretches[@stretches.size - 1])
  inner_is_shorter(bounds, Period { start: first.start, end: last.end })
}

proof fn inner_is_shorter(outer: Period, inner: Period) {
  require outer.start <= inner.start < inner.end <= outer.end
  require inner.start.is_finite(), inner.end.is_finite()

  claim 0.0 < inner.length() <= outer.length()

  prove inner.end - inner.start <= outer.end - inner.start
}
