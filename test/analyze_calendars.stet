// Analyzes many simulated records with shifts or an outage, and one large record with both.

import hawkes { Calendar, Change, Model, Outage, Period, analyze, branching_ratio, check_fit, fit }
import ../tests/helpers/inputs { office_hours }
import ../tests/helpers/scripts { insist, insist_on_count }
import ../tests/helpers/simulation { simulate_events }

const half_year = Period { start: 0.0, end: 4320.0 }

fn desk(mail_triggers: List<F64>) -> Model {
  Model.with_shifts(
    ["mail", "ticket"],
    ["closed", "open"],
    [[0.2, 2.0], [0.1, 1.0]],
    [mail_triggers, [0.0, 0.0]],
    [0.1, 0.1],
  )
}

fn busy_desk() {
  calendar = Calendar { changes: office_hours(180) }
  var right = 0, untriggered = 0
  for seed in 0..20 {
    events = simulate_events(desk([0.3, 0.5]), half_year, seed, calendar.changes).events
    found = analyze(events, half_year, :common, calendar)
    rates = found.model.shift_rates[0]
    has_rates = rates[0].is_near(0.2, 0.02) and rates[1].is_near(2.0, 0.2)
    right += Int(
      0.25 <= branching_ratio(found.model) <= 0.35 and has_rates and found.check.passes()
    )

    alone = simulate_events(desk([0.0, 0.0]), half_year, seed, calendar.changes).events
    untriggered += Int(branching_ratio(fit(alone, half_year, :fixed(1.0), calendar)) < 0.1)
  }

  insist_on_count(right, 18, 20, "desks of 20 whose ratio and rates are found, and that pass")
  insist_on_count(untriggered, 20, 20, "desks of 20 with no triggering whose ratio is under 0.1")
}

fn true_weeks() {
  (truth, week) = (desk([0.3, 0.5]), Period { start: 0.0, end: 168.0 })
  calendar = Calendar { changes: office_hours(7) }

  // The logger is down for an hour in every five.
  outages = List.filled_by(34, at => Outage { start: F64(5 * at), end: F64(5 * at + 1) })
  broken = Calendar { ..calendar, outages }
  var failures = 0, broken_failures = 0
  for seed in 0..1000 {
    events = simulate_events(truth, week, seed, calendar.changes).events
    failures += Int(not check_fit(truth, events, week, calendar: calendar).passes())

    seen = events.filter(event => event.time % 5.0 >= 1.0)
    broken_failures += Int(not check_fit(truth, seen, week, calendar: broken).passes())
  }

  insist_on_count(failures, 0, 80, "weeks of 1,000 that fail the true model")
  insist_on_count(broken_failures, 0, 80, "weeks of 1,000 with outages that fail the true model")
}

fn long_outage() {
  calendar = Calendar { outages: [Outage { start: 1000.0, end: 1300.0 }] }
  var right = 0
  for seed in 0..20 {
    events = simulate_events(Model(["a"], [2.0], [[0.3]], [0.5]), half_year, seed).events
      .filter(event => not (1000.0 < event.time < 1300.0))
    found = analyze(events, half_year, :common, calendar)
    right += Int(0.24 <= branching_ratio(found.model) <= 0.36 and found.check.passes())
  }

  insist_on_count(right, 18, 20, "records of 20 with an outage whose ratio is found, and that pass")
}

// Each hour of the day is a shift, and the logger is down for half an hour in every ten.
fn large_calendar() {
  period = Period { start: 0.0, end: 10_000.0 }
  shifts = List.filled_by(24, hour => "hour {hour.zero_pad(2)}")
  rates = List.filled_by(24, hour => 2.0 + 0.5 * F64(hour))
  truth = Model.with_shifts(["a"], shifts, [rates], [[0.3]], [0.01])
  calendar = Calendar {
    changes: List.filled_by(10_000, hour => Change { time: F64(hour), shift: shifts[hour % 24] }),
    outages: List.filled_by(1000, at => Outage { start: F64(10 * at), end: F64(10 * at) + 0.5 }),
  }

  events = simulate_events(truth, period, 1, calendar.changes).events
    .filter(event => event.time % 10.0 >= 0.5)
  insist_on_count(events.size, 100_000, 110_000, "events in the large record")

  found = analyze(events, period, :common, calendar)
  near = List.filled_by(
    24,
    hour => found.model.shift_rates[0][hour].is_near(rates[hour], 0.1 * rates[hour]),
  )
  insist_on_count(near.count(is_near => is_near), 24, 24, "rates of 24 that are found")
  insist(branching_ratio(found.model).is_near(0.3, 0.01), "the ratio is found")
  insist(found.check.passes(), "the check passes")
}

fn main() {
  busy_desk()
  true_weeks()
  long_outage()
  large_calendar()
}
