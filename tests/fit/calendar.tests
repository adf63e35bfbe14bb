// Tests fitting with a calendar. test/analyze_calendars.stet fits many long records.

import hawkes { Calendar, Change, Event, Fading, Model, Outage, Period, check_fit, fit }
import ../helpers/inputs {
  by_day, down, events_at, month_with_a_holiday, office_hours, quickening, until,
}
import ../helpers/plain { Case, case_period, is_at_top }
import ../helpers/plain_calendar {
  Plan, fittable, recorded, share_in, shift_at, tick, watched_ticks,
}
import ../helpers/simulation { simulate_events }

test "no rate or strength can be changed for the better" (case: Case, plan: Plan, is_fixed: Bool) {
  calendar = plan.calendar()
  (events, ticks) = (fittable(calendar, case.events()), watched_ticks(calendar, case_period))
  if events.is_empty() or ticks.is_empty() { return }

  fading = if is_fixed { Fading.fixed(case.model().fade_times[0]) } else { :per_kind }
  model = fit(events, case_period, fading, calendar)
  expect model.shifts == Set.of(ticks.map(time => shift_at(calendar, time))).keys().sorted()

  for target, name in model.kinds {
    fade_time = model.fade_times[target]
    var shift_gains = Map.of(model.shifts, shift => (shift, 0.0))
    var gains = List.filled(model.kinds.size, 0.0), costs = copy gains
    for event in events {
      costs[plain.kind_of(model, event)] += share_in(ticks, event, fade_time)
      if event.kind != name { continue }

      rate = plain_calendar.rate(model, events, calendar, target, event.time)
      shift_gains.get_or_insert(shift_at(calendar, event.time), 0.0) += 1.0 / rate
      for source in events.filter(other => other.time < event.time) {
        faded = ((source.time - event.time) / fade_time).exp()
        gains[plain.kind_of(model, source)] += faded / fade_time / rate
      }
    }

    for shift, gain in shift_gains {
      length = tick * F64(ticks.count(time => shift_at(calendar, time) == shift))
      expect model.background_rate(name, shift) is some(rate) and is_at_top(rate, gain, length)
    }

    for source, gain in gains {
      strength = model.strengths[source][target]
      if events.any(event => event.kind == model.kinds[source] and ticks.has(event.time)) {
        expect is_at_top(strength, gain, costs[source])
      } else {
        expect strength == 0.0
      }
    }
  }
}

test "the watched span includes the outages within it, and not an event that's alone after it" {
  calendar = down([(41.0, 1000.0), (0.01, 0.02)])
  expect fit(quickening(), until(1000.0), calendar: calendar).fade_times == [41.0]

  events = quickening() + events_at([1000.0])
  expect fit(events, until(1000.0), calendar: calendar).fade_times == [41.0]
}

test "a kind that only comes where an outage starts triggers nothing" {
  events = events_at([10.0], "power cut") + events_at([2.0, 6.0, 12.0, 12.1, 12.2, 16.0], "alarm")
  model = fit(events, until(20.0), each(:fixed(1.0), :common, :per_kind), down([(10.0, 12.0)]))
  expect model.kinds == ["alarm", "power cut"] and model.strengths[1] == [0.0, 0.0]
}

test "a crash just before its outage triggers alarms, most of them unseen" {
  events = events_at([10.0], "crash") + events_at([2.0, 6.0, 12.0, 12.1, 12.2, 16.0], "alarm")
  model = fit(events, until(20.0), :fixed(1.0), down([(10.001, 12.0)]))
  expect model.kinds == ["alarm", "crash"] and model.strengths[1][0].is_near(22.70, 0.005)
  expect model.strengths[0] == [0.0, 0.0] and model.strengths[1][1] == 0.0
}

test "across an outage, the likeliest fade time can be shorter than every gap" {
  // A long fade time would expect more of the a's follow-ons after the outage's end. With fade
  // time f, the b's density is exp(-2.01 / f) / f over the share of those that would be seen.
  events = events_at([9.99]) + events_at([12.0], "b")
  calendar = down([(10.0, 12.0)])
  model = fit(events, until(20.0), :common, calendar)
  expect model.fade_times[0].is_near(0.6547, 0.0001)
}

test "a shorter fade time than the one gap is found when two events bound an outage" {
  events = events_at([0.0, 0.25])
  expect fit(events, until(5.0), :common, down([(0.0, 0.25)])).fade_times[0] < 0.25
}

test "no fixed fade time does better than the fitted ones" (case: Case, plan: Plan) {
  calendar = plan.calendar()
  (events, ticks) = (fittable(calendar, case.events()), watched_ticks(calendar, case_period))
  if events.is_empty() or ticks.is_empty() { return }

  common = fitted_score(events, :common, calendar)
  expect fitted_score(events, :per_kind, calendar) >= common - 1e-5

  span = ticks[ticks.size - 1] + tick - ticks[0]
  for step in 0..30 {
    expect common >= fitted_score(events, :fixed(span * F64(0.8).powi(step)), calendar) - 1e-5
  }
}

fn fitted_score(events: [Event], fading: Fading, calendar: Calendar) -> F64 {
  model = fit(events, case_period, fading, calendar)
  plain_calendar.log_likelihood(model, events, case_period, calendar)
}

test "a fit has the shifts that were watched, and can only be checked on those" {
  calendar = month_with_a_holiday()
  model = fit(by_day(), until(30.0), :fixed(0.01), calendar)
  expect model.shifts == ["day", "night"] and model.strengths == [[0.0]]
  expect model.shift_rates[0][0].is_near(0.5, 1e-9) and model.shift_rates[0][1] == 0.0

  expect check_fit(model, events_at([5.0, 15.0]), until(30.0), [], calendar).p_value == 0.0
  expect check_fit(model, by_day(), until(40.0), [], calendar).p_value > 0.0
  expect check_fit(model, by_day(), until(41.0), [], calendar) fails :unknown_shift(3)
}

test "the unit and the origin of time change nothing" {
  truth = Model.with_shifts(["a"], ["closed", "open"], [[0.2, 2.0]], [[0.4]], [0.5])
  calendar = Calendar {
    changes: office_hours(21),
    outages: down([(30.0, 36.0), (100.0, 200.0)]).outages,
  }

  events = recorded(calendar, simulate_events(truth, until(504.0), 1, calendar.changes).events)
  in_hours = fit(events, until(504.0), :common, calendar)

  (origin, scale) = each((1.8e12, 3.6e6), (-5e-98, 1e-100), (0.0, 1e100))
  moved = fit(
    events.map(event => Event { ..event, time: origin + scale * event.time }),
    Period { start: origin, end: origin + scale * 504.0 },
    :common,
    Calendar {
      changes: calendar.changes.map(change => Change {
        ..change,
        time: origin + scale * change.time,
      }),
      outages: calendar.outages.map(outage => {
        Outage { start: origin + scale * outage.start, end: origin + scale * outage.end }
      }),
    },
  )

  expect (moved.fade_times[0] / scale).is_near(in_hours.fade_times[0], 1e-4)
  expect moved.strengths[0][0].is_near(in_hours.strengths[0][0], 1e-4)
  for shift, rate in moved.shift_rates[0] {
    expect (rate * scale).is_near(in_hours.shift_rates[0][shift], 1e-4)
  }
}
