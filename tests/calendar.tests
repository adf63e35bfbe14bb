// Tests scoring and checking with a calendar.

import hawkes { Calendar, Model, Outage, Period, check_fit, log_likelihood }
import ./plain { Case, case_period, events_at }
import ./plain_calendar { Plan, recorded, time_of, watched_ticks }
import ./simulation { simulate_events }

// Where a period starts, on the ticks of a Case.
type Cut = Int where 0 <= it < 20

test "the score and the rescaled times agree with a sum over every watched tick" (
  case: Case,
  plan: Plan,
  cut: Cut,
) {
  (model, calendar) = (case.model(), plan.calendar())
  period = Period { ..case_period, start: time_of(cut) }

  // The calendar doesn't apply to the earlier events, so those may lie in an outage.
  earlier = case.events().filter(event => event.time < period.start)
  events = recorded(calendar, case.events()).filter(event => event.time >= period.start)
  if watched_ticks(calendar, period).is_empty() {
    expect check_fit(model, events, period, earlier, calendar) fails :no_watched_time
    expect log_likelihood(model, events, period, earlier, calendar) fails :no_watched_time
    return
  }

  record = earlier + events
  score = log_likelihood(model, events, period, earlier, calendar)
  expect score.is_near(plain_calendar.log_likelihood(model, record, period, calendar), 1e-9)

  for kind, found in check_fit(model, events, period, earlier, calendar).by_kind {
    times = events.filter(event => event.kind == found.kind).map(event => event.time).sorted()
    expect found.gaps.size == times.size

    var clock = 0.0
    for at, gap in found.gaps + [found.final_silence] {
      clock += gap
      so_far = Period { ..period, end: times.get(at) else period.end }
      expect clock.is_near(
        plain_calendar.expected_count(model, record, kind, so_far, calendar),
        1e-9,
      )
    }
  }
}

test "unwatched time at a period's ends changes no score or check" (case: Case) {
  (model, events) = (case.model(), case.events())
  wide = Period { start: -1e9, end: 1e300 }
  outages: List<Outage> = [
    Outage { start: case_period.end, end: F64.max_value() },
    Outage { start: wide.start, end: case_period.start },
  ]

  calendar = Calendar { outages }
  expect check_fit(model, events, wide, calendar: calendar) == check_fit(model, events, case_period)
  expect log_likelihood(model, events, wide, calendar: calendar)
    == log_likelihood(model, events, case_period)
}

test "a silence only counts against a model if it was watched" {
  truth = Model(["a"], [1.0], [[0.3]], [0.5])
  period = Period { start: 0.0, end: 1000.0 }
  start = each(0.0, 400.0, 950.0)
  calendar = Calendar { outages: [Outage { start, end: start + 50.0 }] }
  events = recorded(calendar, simulate_events(truth, period, 1).events)
  expect check_fit(truth, events, period, calendar: calendar).passes()
  expect not check_fit(truth, events, period).passes()
}
