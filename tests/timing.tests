// Tests how the check judges the timing between kinds. test/verdicts.stet counts its verdicts on
// many more records.

import hawkes { Model, Period, check_fit, fit }
import ./simulation { simulate_events }

fn until(end: F64) -> Period { Period { start: 0.0, end } }

test "a fit that makes prompt alarms 300 times too slow fails, and the alarms are blamed" {
  truth = Model(["alarm", "fault"], [0.001, 0.2], [[0.0, 0.0], [0.01, 0.8]], [0.01, 3.0])
  period = until(10_000.0)
  events = simulate_events(truth, period, 1).events
  expect check_fit(fit(events, period, :per_kind), events, period).passes()

  check = check_fit(fit(events, period), events, period)
  expect not check.passes() and check.by_kind[0].p_value < check.by_kind[1].p_value
}
