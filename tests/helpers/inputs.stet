// Short ways to write the periods, events, calendars and models that several tests use.

import hawkes { Calendar, Change, Event, Model, Outage, Period }

pub fn until(end: F64) -> Period { Period { start: 0.0, end } }

pub fn events_at(times: [F64], kind: Str = "a") -> List<Event> {
  times.map(time => Event { time, kind })
}

pub const golden = 0.618_033_988_749_894_9

// The times of 2,000 events, up to 1998.08, whose gaps are spread just as a steady rate of 1 would
// have them. Nothing in them is left to chance, so a check can only object to what a test adds.
pub fn even_times() -> List<F64> {
  var times = List<F64>(), now = 0.0
  for nth in 1..=2000 {
    now -= (F64(nth) * golden % 1.0).ln()
    times.push(now)
  }

  times
}

// Each of these comes a little sooner than the last, and the last is before 41.
pub fn quickening() -> List<Event> {
  events_at(List.filled_by(100, at => 100.0 * (1.0 + F64(at + 1) / 200.0).ln()))
}

// A calendar of outages, each given by its start and its end.
pub fn down(outages: [(F64, F64)]) -> Calendar {
  Calendar { outages: outages.map(((start, end)) => Outage { start, end }) }
}

// A calendar of changes, each given by its time and its shift.
pub fn shifts_from(changes: [(F64, Str)]) -> Calendar {
  Calendar { changes: changes.map(((time, shift)) => Change { time, shift }) }
}

// In hours, open from 9 to 17 on the first five days of every seven.
pub fn office_hours(day_count: Int) -> List<Change> {
  var changes: List<Change> = [Change { time: 0.0, shift: "closed" }]
  for day in 0..day_count {
    if day % 7 >= 5 { continue }
    changes.push(Change { time: F64(24 * day + 9), shift: "open" })
    changes.push(Change { time: F64(24 * day + 17), shift: "closed" })
  }

  changes
}

// Kinds a, b and so on, of which none triggers any. So a rescaled time is just a time multiplied by
// its kind's rate.
pub fn untriggered(rates: [F64]) -> Model {
  kinds = List.filled_by(rates.size, kind => "{Char(u8('a' + kind))}")
  strengths = List.filled(rates.size, List.filled(rates.size, 0.0))
  Model(kinds, rates, strengths, List.filled(rates.size, 1.0))
}

// Each generation is half the size of the last.
pub fn halving() -> Model { Model(["a"], [1.0], [[0.5]], [1.0]) }

pub fn day_and_night() -> Model {
  Model.with_shifts(["a"], ["day", "night"], [[2.0, 0.1]], [[0.5]], [1.0])
}

pub fn bursty_pair() -> Model {
  Model(["a", "b"], [0.3, 0.1], [[0.5, 0.4], [0.0, 0.3]], [0.2, 1.0])
}

pub fn short_day() -> Calendar {
  Calendar {
    changes: [Change { time: 0.0, shift: "day" }, Change { time: 4.0, shift: "night" }],
    outages: [Outage { start: 5.0, end: 6.0 }],
  }
}

pub fn faults_and_alarms() -> Model {
  Model(["alarm", "fault"], [0.05, 0.1], [[0.2, 0.05], [0.9, 0.4]], [0.3, 1.0])
}

pub fn month_with_a_holiday() -> Calendar {
  Calendar {
    changes: shifts_from([(20.0, "day"), (0.0, "day"), (10.0, "night"), (40.0, "holiday")]).changes,
    outages: down([(22.0, 26.0), (24.0, 28.0)]).outages,
  }
}

pub fn by_day() -> List<Event> { events_at([1.0, 3.0, 5.0, 7.0, 9.0, 21.0, 29.0]) }
