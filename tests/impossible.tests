// Tests checking a model that gives some event a rate of 0.

import hawkes { Event, Model, Period, check_fit, log_likelihood }
import ./plain { events_at }

const period = Period { start: 0.0, end: 10.0 }

fn b_needs_a() -> Model {
  Model(["a", "b"], [0.1, 0.0], [[0.0, 1.0], [0.0, 0.0]], [1.0, 1.0])
}

test "one impossible event among plausible ones fails, unless an earlier event explains it" {
  events = events_at([5.0]) + events_at([1.0, 5.5], "b")
  earlier = events_at([-0.5])
  expect check_fit(b_needs_a(), events, period, earlier).passes()
  expect log_likelihood(b_needs_a(), events, period, earlier).is_near(-6.898_272, 1e-6)

  check = check_fit(b_needs_a(), events, period)
  expect check.p_value == 0.0 and check.by_kind[1].p_value == 0.0
  expect check.by_kind[0].p_value > 0.05
}
