// Tests checking and scoring a period that had events before it.

import hawkes { Check, Event, Model, Period, check_fit }
import ./simulation { simulate_events }

// Checks one period of a record that may start before it.
fn check_part(model: Model, record: [Event], period: Period) -> Check {
  check_fit(model, record.filter(event => period.start <= event.time <= period.end), period)
}

test "the true model passes a short period that starts in the middle of its bursts" {
  truth = Model(["a"], [2.0], [[0.9]], [1.0])
  var failures = 0
  for seed in 0..1000 {
    record = simulate_events(truth, Period { start: 0.0, end: 105.0 }, seed).events
    failures += Int(not check_part(truth, record, Period { start: 100.0, end: 105.0 }).passes())
  }

  expect failures <= 80
}
