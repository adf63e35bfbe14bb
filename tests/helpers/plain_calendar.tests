// A slow version of a process with a calendar, for the times of a Case. It goes through a period
// one tick at a time, and never puts the calendar in order.

import hawkes { Calendar, Change, Event, Model, Outage, Period }
import ./plain { Case, Level, case_period }

pub const tick = 0.25

// This reaches beyond a Case's period at both ends.
pub type WideTick = Int where -2 <= it <= 22
pub type OutageTicks = Int where 1 <= it <= 6

pub type Shift = night | day | evening

pub data Plan {
  first_shift: Shift,
  changes: List<(WideTick, Shift)> where it.size <= 8,
  outages: List<(WideTick, OutageTicks)> where it.size <= 5,
  rates: [[Level; 3]; 3],
}

pub fn time_of(ticks: Int) -> F64 { case_period.start + tick * F64(ticks) }

pub fn Plan.calendar(self) -> Calendar {
  var changes = List<Change>()
  for (at, shift) in @changes + [(-2, @first_shift)] {
    if changes.any(change => change.time == time_of(at)) { continue }
    changes.push(Change { time: time_of(at), shift: shift.name })
  }

  Calendar {
    changes,
    outages: @outages.map(((at, length)) => Outage {
      start: time_of(at),
      end: time_of(at + length),
    }),
  }
}

// A Case's model, with a rate of at least `least` in each shift.
pub fn Plan.model(self, case: Case, least: F64 = 0.0625) -> Model {
  steady = case.model()
  rates = @rates.map(row => row.map(level => least + F64(level) / 16.0))
  shifts = Shift.all.map(shift => "{shift.name}")
  Model.with_shifts(steady.kinds, shifts, rates, steady.strengths, steady.fade_times)
}

pub fn shift_at(calendar: Calendar, time: F64) -> Text {
  past = calendar.changes.filter(change => change.time <= time)
  (past.max_by(change => change.time) else panic("a test's first change is early")).shift
}

pub fn background(model: Model, calendar: Calendar, target: Size, time: F64) -> F64 {
  if model.shifts.is_empty() { return model.background_rates[target] }

  shift = model.shifts.find(shift_at(calendar, time)) else panic("the model has that shift")
  model.shift_rates[target][shift]
}

pub fn rate(model: Model, record: [Event], calendar: Calendar, target: Size, time: F64) -> F64 {
  var total = background(model, calendar, target, time)
  for source in record { total += plain.boost(model, source, target, time) }
  total
}

pub fn is_down(calendar: Calendar, time: F64) -> Bool {
  calendar.outages.any(outage => outage.start < time < outage.end)
}

// The events that no outage hides.
pub fn recorded(calendar: Calendar, events: [Event]) -> List<Event> {
  events.filter(event => not is_down(calendar, event.time))
}

// The start of each tick that was watched.
pub fn watched_ticks(calendar: Calendar, period: Period) -> List<F64> {
  List.filled_by(20, time_of).filter(time => {
    period.start <= time < period.end and not is_down(calendar, time + tick / 2.0)
  })
}

// The share of an event's follow-ons that fall in some ticks.
pub fn share_in(ticks: [F64], source: Event, fade_time: F64) -> F64 {
  var share = 0.0
  for time in ticks {
    if time < source.time { continue }
    share += ((source.time - time) / fade_time).exp() * (1.0 - (-tick / fade_time).exp())
  }

  share
}

// The record includes any events from before the period.
pub fn expected_count(
  model: Model,
  record: [Event],
  target: Size,
  period: Period,
  calendar: Calendar,
) -> F64 {
  ticks = watched_ticks(calendar, period)
  var total = 0.0
  for time in ticks { total += background(model, calendar, target, time) * tick }
  for source in record {
    strength = model.strengths[plain.kind_of(model, source)][target]
    total += strength * share_in(ticks, source, model.fade_times[target])
  }

  total
}

pub fn log_likelihood(model: Model, record: [Event], period: Period, calendar: Calendar) -> F64 {
  var total = 0.0
  for event in record {
    if event.time < period.start { continue }
    total += rate(model, record, calendar, plain.kind_of(model, event), event.time).ln()
  }

  for kind in 0..model.kinds.size {
    total -= expected_count(model, record, kind, period, calendar)
  }

  total
}

// The events that no outage hides, and whose shift has some watched time.
pub fn fittable(calendar: Calendar, events: [Event]) -> List<Event> {
  shifts = watched_ticks(calendar, case_period).map(time => shift_at(calendar, time))
  recorded(calendar, events).filter(event => shifts.has(shift_at(calendar, event.time)))
}
