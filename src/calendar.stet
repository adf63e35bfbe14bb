// Checks the caller's calendar, and finds what it says about any time.

import ./problem { Problem }
import ./timeline { Event, Period }

// A stretch of time that wasn't watched. An event may fall on either end.
pub data Outage { start: F64, end: F64 }

// The outages can be in any order, can overlap, and can reach beyond the period.
pub data Calendar { outages: List<Outage> = [] }

// A calendar that has been checked, and put in order for searching.
pub type Schedule {
  // As the caller gave it, so that a refusal can name a position in it.
  pub readonly calendar: Calendar,

  // This leaves out any that lies within an earlier one, so their ends are in order too.
  outages: List<Outage>,
}

pub fn Schedule.new(calendar: Calendar) -> Schedule fails Problem {
  for at, outage in calendar.outages {
    if not (outage.start.is_finite() and outage.end.is_finite()) { fail :outage_not_finite(at) }
    if outage.end <= outage.start { fail :invalid_outage(at) }
  }

  Schedule { calendar, outages: outermost(calendar.outages) }
}

fn outermost(outages: [Outage]) -> List<Outage> {
  var kept = List<Outage>()
  for outage in outages.sorted_by(outage => outage.start) {
    if kept.last() is some(last) and outage.end <= last.end { continue }
    kept.push(outage)
  }

  kept
}

// Refuses any event that's strictly inside an outage.
pub fn Schedule.admit(self, events: [Event]) fails Problem {
  for index, event in events {
    begun = @outages.partition_point(outage => outage.start < event.time)
    if begun > 0 and event.time < @outages[begun - 1].end {
      outage = @calendar.outages.find(@outages[begun - 1]) else panic("the caller listed it")
      fail :inside_outage(index, outage)
    }
  }
}

// Returns the parts of a period that were watched, in order. Each has a length above 0.
pub fn Schedule.watched_parts(self, period: Period) -> List<Period> fails Problem {
  var parts = List<Period>(), start = period.start
  while start < period.end {
    begun = @outages.partition_point(outage => outage.start <= start)
    if begun > 0 and start < @outages[begun - 1].end {
      start = @outages[begun - 1].end
      continue
    }

    var end = period.end
    if @outages.get(begun) is some(next) and next.start < end { end = next.start }
    parts.push(Period { start, end })
    start = end
  }

  if parts.is_empty() { fail :no_watched_time }
  parts
}

pub spec fn Calendar.is_valid(self) -> Bool {
  every outage in @outages {
    outage.start.is_finite() and outage.end.is_finite() and outage.start < outage.end
  }
}

// Whether the calendar is valid, and no event is strictly inside an outage.
pub spec fn Calendar.admits(self, events: [Event]) -> Bool {
  @is_valid() and every event in events {
    every outage in @outages { not (outage.start < event.time < outage.end) }
  }
}

// Whether the period has some watched time.
pub spec fn Calendar.covers(self, period: Period) -> Bool {
  any time: F64 { @watches(period, time) }
}

// Whether some watched time in the period begins at this instant.
pub spec fn Calendar.watches(self, period: Period, time: F64) -> Bool {
  period.start <= time < period.end
    and every outage in @outages { not (outage.start <= time < outage.end) }
}
