// Says how each event of a kind counts in a window, in a part and in a shift.
//
// Rounded times, and loggers that come back, put events where a true model wouldn't. Such an event
// is excused, which means that it never counts toward too many. Each count has its own excuses.

import ../calendar { Calendar }
import ../input { Record }
import ../model { Model }
import ../timeline { Entry }
import ../watch { Watch }
import ./tally { Tally }

// What the calendar does at the very instant of an event.
pub type Edge =
  | nothing

  // The time just before wasn't watched, so an outage ends or the period starts.
  | resumption

  // The shift changes, and the kind's background rate rises, stays level or falls.
  | rise
  | level
  | fall

// There's one of these for each event, so its size shows in the check's speed.
pub data Arrival {
  // Its position in the timeline.
  at: Size,
  time: F64,
  edge: Edge,

  // Whether any other event shares its instant.
  is_tied: Bool,

  // Whether the arrival before it does, which is of its own kind.
  is_repeat: Bool,

  // Whether its shift has no watched time next to it, on either side.
  is_stranded: Bool,
}

// Coarse timestamps make ties, and leave the first step after an event empty. At least half of the
// follow-ons that were due in that step become ties, so each counts twice against too few. The
// rescaled clock may have stood still until a resumption or a rise, which then looks like a tie.
pub fn Arrival.in_window(self) -> Tally {
  is_excused = @is_tied or @edge is :resumption | :rise
  Tally { fewest: Int(not is_excused), most: if is_excused { 2 } else { 1 } }
}

// A coarse timestamp, or a logger that comes back, can gather many events at one instant.
pub fn Arrival.in_part(self) -> Tally {
  is_excused = @is_repeat or @edge is :resumption
  Tally { fewest: Int(not is_excused), most: 1 }
}

// An event on a change may have caused it, or been rounded up to it, so it's only one too many if
// the new shift is quieter. shifts.stet makes an allowance for those.
pub fn Arrival.in_shift(self) -> Tally {
  is_excused = @is_stranded or @edge is :rise | :level
  Tally { fewest: Int(not is_excused), most: 1 }
}

// An event on a change also counts against too few in the shift that ends there.
pub fn Arrival.in_old_shift(self) -> Tally? {
  if @edge is :rise | :level | :fall { Tally { fewest: 0, most: 1 } } else { none }
}

// The arrivals are in order of time.
pub fn arrivals_of(model: Model, record: Record, kind: Size) -> List<Arrival> {
  claim every arrival in result {
    record.timeline.entries.get(arrival.at) is some(entry)
      and entry.kind == kind
      and if record.watch.leading_up_to(entry.time) is none { arrival.edge is :resumption }
  }

  entries = record.timeline.entries
  var arrivals = List<Arrival>(), last_time = -F64.infinity()
  for at, entry in entries {
    if entry.kind != kind { continue }

    edge = edge_at(model, record.watch, entry)
    arrivals.push(Arrival {
      at,
      time: entry.time,
      edge,
      is_tied: entries.get(at - 1)?.time == entry.time or entries.get(at + 1)?.time == entry.time,
      is_repeat: replace(edit last_time, entry.time) == entry.time,
      is_stranded: edge is not :nothing and not record.watch.goes_on_from(entry.time),
    })
  }

  arrivals
}

fn edge_at(model: Model, watch: Watch, entry: Entry) -> Edge {
  old_shift = watch.leading_up_to(entry.time)?.shift else return :resumption
  if old_shift == entry.shift { return :nothing }

  old_rate = model.rate_in(entry.kind, old_shift)
  new_rate = model.rate_in(entry.kind, entry.shift)
  if old_rate < new_rate { :rise } else if old_rate > new_rate { :fall } else { :level }
}

// An event at an outage's end is excused in every window, whatever the outage touches and wherever
// it lies.
pub proof fn outage_ends_are_excused(model: Model, calendar: Calendar, record: Record, kind: Size) {
  require record.watch.describes(calendar, record.period, model.shifts)

  claim every arrival in arrivals_of(model, record, kind) {
    every outage in calendar.outages {
      if outage.start < outage.end and record.timeline.entries[arrival.at].time == outage.end {
        arrival.in_window().fewest == 0
      }
    }
  }
}
