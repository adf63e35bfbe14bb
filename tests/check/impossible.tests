// Tests checking a model that gives some event a rate of 0.

import hawkes { Model, Period, check_fit, log_likelihood }
import ../helpers/inputs { events_at, short_day }
import ../helpers/plain { Case, case_period }
import ../helpers/plain_calendar { Plan, recorded, watched_ticks }

const period = Period { start: 0.0, end: 10.0 }

fn b_needs_a() -> Model {
  Model(["a", "b"], [0.1, 0.0], [[0.0, 1.0], [0.0, 0.0]], [1.0, 1.0])
}

test "one impossible event among plausible ones fails, unless an earlier event explains it" {
  events = events_at([5.0]) + events_at([1.0, 5.5], "b")
  earlier = events_at([-0.5])
  expect check_fit(b_needs_a(), events, period, earlier).passes()
  expect log_likelihood(b_needs_a(), events, period, earlier).is_near(-6.898_272, 1e-6)

  check = check_fit(b_needs_a(), events, period)
  expect check.p_value == 0.0 and check.by_kind[1].p_value == 0.0
  expect check.by_kind[0].p_value > 0.05
}

// Which rates and strengths of a Case are set to 0.
data Zeros { rates: [Bool; 3], strengths: [[Bool; 3]; 3] }

fn with_zeros(numbers: [F64], zeros: [Bool]) -> List<F64> {
  List.filled_by(numbers.size, at => if zeros[at] { 0.0 } else { numbers[at] })
}

test "an event at a rate of 0 gives a p-value of 0 to its kind, and overall" (
  case: Case,
  zeros: Zeros,
) {
  full = case.model()
  model = Model(
    full.kinds,
    with_zeros(full.background_rates, zeros.rates),
    List.filled_by(3, source => with_zeros(full.strengths[source], zeros.strengths[source])),
    full.fade_times,
  )

  record = case.events()
  for start in [case_period.start, -1.0, 1.0] {
    events = record.filter(event => event.time >= start)
    earlier = record.filter(event => event.time < start)
    check = check_fit(model, events, Period { ..case_period, start }, earlier)
    for kind, found in check.by_kind {
      is_impossible = events.any(event => {
        event.kind == found.kind and plain.rate(model, record, kind, event.time) == 0.0
      })

      if is_impossible { expect found.p_value == 0.0 and check.p_value == 0.0 }
    }
  }
}

test "an event is possible however long after its only source, but not at the same instant" {
  model = Model(["a", "b"], [0.1, 0.0], [[0.0, 1.0], [0.0, 0.0]], [1.0, each(1e-3, 5e-324)])
  later = events_at([5.0]) + events_at([9.0], "b")
  expect check_fit(model, later, period).passes()
  expect check_fit(model, later + events_at([5.0], "b"), period).p_value == 0.0
  expect check_fit(model, later + events_at([1.0], "b"), period, events_at([-1e300])).passes()
}

test "an event at a rate of 0 in its own shift gives a p-value of 0" (case: Case, plan: Plan) {
  (model, calendar) = (plan.model(case, least: 0.0), plan.calendar())
  events = recorded(calendar, case.events())
  if watched_ticks(calendar, case_period).is_empty() { return }

  check = check_fit(model, events, case_period, [], calendar)
  for kind, found in check.by_kind {
    is_impossible = events.any(event => {
      event.kind == found.kind
        and plain_calendar.rate(model, events, calendar, kind, event.time) == 0.0
    })

    if is_impossible { expect found.p_value == 0.0 and check.p_value == 0.0 }
  }
}

test "an event in a shift with no background is possible only after a source" {
  model = Model.with_shifts(["a"], ["day", "night"], [[0.25, 0.0]], [[each(0.5, 0.0)]], [1.0])
  expect check_fit(model, events_at([3.0]), period, [], short_day()).passes()
  expect check_fit(model, events_at([4.0]), period, [], short_day()).p_value == 0.0

  both = check_fit(model, events_at([3.0, 4.0]), period, [], short_day())
  expect if model.strengths == [[0.0]] { both.p_value == 0.0 } else { both.passes() }
}
