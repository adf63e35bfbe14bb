// The time in a period that was watched. No event is expected at any other.

import ./calendar { Schedule }
import ./intensity { faded_share }
import ./problem { Problem }
import ./timeline { Entry, Period }

// Watched time in one shift, which is given by its position among a model's.
pub data Stretch { start: F64, end: F64, shift: Size }

// The stretches are in order, and each has a length above 0.
pub type Watch {
  pub readonly stretches: List<Stretch>,

  // The watched time in each shift. A steady model counts as having one.
  pub readonly lengths: List<F64>,
}

// Parts that touch in one shift are joined, so that how a calendar is cut up can't alter any
// rounding.
pub fn Watch.new(schedule: Schedule, period: Period, shifts: [Text]) -> Watch fails Problem {
  var stretches = List<Stretch>()
  for part in schedule.watched_parts(period) {
    shift = schedule.shift_at(part.start, shifts)
    if stretches.last() is some(last) and last.end == part.start and last.shift == shift {
      stretches[stretches.size - 1].end = part.end
    } else {
      stretches.push(Stretch { start: part.start, end: part.end, shift })
    }
  }

  var lengths = List.filled(max(shifts.size, 1), 0.0)
  for stretch in stretches { lengths[stretch.shift] += stretch.end - stretch.start }
  Watch { stretches, lengths }
}

// The names of the shifts that have watched time in a period, sorted.
pub fn watched_shifts(schedule: Schedule, period: Period) -> List<Text> fails Problem {
  var names = Set<Text>()
  for part in schedule.watched_parts(period) {
    if schedule.change_at(part.start) is some(change) { names.add(change.shift) }
  }

  names.keys().sorted()
}

// From the start of the first stretch to the end of the last.
pub fn Watch.span(self) -> F64 { @stretches[@stretches.size - 1].end - @stretches[0].start }

// Whether watched time comes straight after an instant.
pub fn Watch.goes_on_from(self, time: F64) -> Bool {
  begun = @stretches.partition_point(stretch => stretch.start <= time)
  begun > 0 and time < @stretches[begun - 1].end
}

// Whether an outage ends after an instant, with watched time to follow.
pub fn Watch.resumes_after(self, time: F64) -> Bool {
  any at, stretch in @stretches {
    time < stretch.start and (at == 0 or @stretches[at - 1].end < stretch.start)
  }
}

// Visits some entries, which are in order of time, each with the share of its follow-ons that would
// be seen. Its loops have no branches, so that they run on vectors.
pub inline fn Watch.each_seen_share(self, entries: [Entry], fade_time: F64, visit: fn(Entry, F64)) {
  ahead = @shares_from_starts(fade_time)

  // The entries that are left come no sooner than the start of the stretch that has this end.
  var left = entries[..], end = -F64.infinity()
  for at, next in @stretches {
    count = left.partition_point(entry => entry.time < next.start)
    for entry in left[..count] {
      later_share = ahead[at] * ((entry.time - next.start) / fade_time).exp()
      visit(entry, faded_share(max(end - entry.time, 0.0), fade_time) + later_share)
    }

    (left, end) = (left[count..], next.end)
  }

  for entry in left {
    visit(entry, faded_share(max(end - entry.time, 0.0), fade_time))
  }
}

// The share of follow-ons that would be seen, for an event at the start of each stretch.
fn Watch.shares_from_starts(self, fade_time: F64) -> List<F64> {
  var shares = @stretches.map(stretch => faded_share(stretch.end - stretch.start, fade_time))
  for at in reverse 1..shares.size {
    kept = ((@stretches[at - 1].start - @stretches[at].start) / fade_time).exp()
    shares[at - 1] += kept * shares[at]
  }

  shares
}
