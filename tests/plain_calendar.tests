// A slow version of a process with a calendar, for the times of a Case. It goes through a period
// one tick at a time, and never puts the calendar in order.

import hawkes { Calendar, Event, Model, Outage, Period }
import ./plain { Case, case_period }

pub const tick = 0.25

// This reaches beyond a Case's period at both ends.
pub type WideTick = Int where -2 <= it <= 22
pub type OutageTicks = Int where 1 <= it <= 6

pub data Plan { outages: List<(WideTick, OutageTicks)> where it.size <= 5 }

pub fn time_of(ticks: Int) -> F64 { case_period.start + tick * F64(ticks) }

pub fn Plan.calendar(self) -> Calendar {
  Calendar {
    outages: @outages.map(((at, length)) => Outage {
      start: time_of(at),
      end: time_of(at + length),
    }),
  }
}

pub fn is_down(calendar: Calendar, time: F64) -> Bool {
  calendar.outages.any(outage => outage.start < time < outage.end)
}

// The events that no outage hides.
pub fn recorded(calendar: Calendar, events: [Event]) -> List<Event> {
  events.filter(event => not is_down(calendar, event.time))
}

// The start of each tick that was watched.
pub fn watched_ticks(calendar: Calendar, period: Period) -> List<F64> {
  List.filled_by(20, time_of).filter(time => {
    period.start <= time < period.end and not is_down(calendar, time + tick / 2.0)
  })
}

// The share of an event's follow-ons that fall in some ticks.
pub fn share_in(ticks: [F64], source: Event, fade_time: F64) -> F64 {
  var share = 0.0
  for time in ticks {
    if time < source.time { continue }
    share += ((source.time - time) / fade_time).exp() * (1.0 - (-tick / fade_time).exp())
  }

  share
}

// The record includes any events from before the period.
pub fn expected_count(
  model: Model,
  record: [Event],
  target: Size,
  period: Period,
  calendar: Calendar,
) -> F64 {
  ticks = watched_ticks(calendar, period)
  var total = model.background_rates[target] * tick * F64(ticks.size)
  for source in record {
    strength = model.strengths[plain.kind_of(model, source)][target]
    total += strength * share_in(ticks, source, model.fade_times[target])
  }

  total
}

pub fn log_likelihood(model: Model, record: [Event], period: Period, calendar: Calendar) -> F64 {
  var total = 0.0
  for event in record {
    if event.time < period.start { continue }
    total += plain.rate(model, record, plain.kind_of(model, event), event.time).ln()
  }

  for kind in 0..model.kinds.size {
    total -= expected_count(model, record, kind, period, calendar)
  }

  total
}
