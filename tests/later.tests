// Tests checking and scoring a period that had events before it.

import hawkes { Check, Event, Model, Period, check_fit, log_likelihood }
import ./plain { Case, case_period }
import ./simulation { simulate_events }

// Checks one period of a record that may start before it.
fn check_part(model: Model, record: [Event], period: Period) -> Check {
  check_fit(model, record.filter(event => period.start <= event.time <= period.end), period)
}

fn score_part(model: Model, record: [Event], period: Period) -> F64 {
  log_likelihood(model, record.filter(event => period.start <= event.time <= period.end), period)
}

test "the true model passes a short period that starts in the middle of its bursts" {
  truth = Model(["a"], [2.0], [[0.9]], [1.0])
  var failures = 0
  for seed in 0..1000 {
    record = simulate_events(truth, Period { start: 0.0, end: 105.0 }, seed).events
    failures += Int(not check_part(truth, record, Period { start: 100.0, end: 105.0 }).passes())
  }

  expect failures <= 80
}

// Where a period starts, on the ticks of a Case.
type Cut = Int where 0 <= it < 20

test "a period's score and rescaled times are its share of the whole record's" (
  case: Case,
  cut: Cut,
) {
  (model, record) = (case.model(), case.events())
  period = Period { ..case_period, start: case_period.start + F64(cut) / 4.0 }
  var score = 0.0
  for kind, found in check_part(model, record, period).by_kind {
    times = record
      .filter(event => event.kind == found.kind and event.time >= period.start)
      .map(event => event.time)
      .sorted()
    expect found.gaps.size == times.size

    before = plain.expected_count(model, record, kind, case_period.start, period.start)
    var clock = 0.0
    for at, gap in found.gaps + [found.final_silence] {
      clock += gap
      time = times.get(at) else period.end
      whole = plain.expected_count(model, record, kind, case_period.start, time)
      expect clock.is_near(whole - before, 1e-9)
    }

    for time in times { score += plain.rate(model, record, kind, time).ln() }
    score -= clock
  }

  expect score_part(model, record, period).is_near(score, 1e-9)
}
