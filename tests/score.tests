// Tests the score that `log_likelihood` gives, and the boosts that it rests on.

import hawkes { Model, Period }
import ./helpers/crowd { Crowd, crowd_period }
import ./helpers/inputs { events_at }
import ./helpers/plain { Case, Tick, case_period }

const period = Period { start: 0.0, end: 4.0 }

test "the likelihood of two events, worked by hand" {
  model = Model(["a"], [0.5], [[0.8]], [2.0])

  // ln 0.5 + ln(0.5 + 0.4 / e) - 2 - 0.8 (1 - e^-1.5) - 0.8 (1 - e^-0.5)
  expect hawkes.log_likelihood(model, events_at([1.0, 3.0]), period).is_near(-4.0645929517, 1e-9)
}

test "the likelihood agrees with a sum over every pair" (case: Case) {
  found = hawkes.log_likelihood(case.model(), case.events(), case_period)
  expect found.is_near(plain.log_likelihood(case.model(), case.events(), case_period), 1e-9)
}

test "every event's boost adds up to the rate, at any time" (case: Case, tick: Tick) {
  (model, events) = (case.model(), case.events())
  time = case_period.start + F64(tick) / 4.0
  for target, background_rate in model.background_rates {
    var rate = background_rate
    for event in events {
      rate += model.boost(plain.kind_of(model, event), target, time - event.time)
    }

    expect rate.is_near(plain.rate(model, events, target, time), 1e-9)
  }
}

test "an event that the model rules out has a likelihood of zero" {
  model = Model(["a"], [0.0], [[0.8]], [2.0])
  expect hawkes.log_likelihood(model, events_at([1.0]), period) == -F64.infinity()
}

test "an event long after its only source is unlikely, and not ruled out" {
  model = Model(["a", "b"], [1.0, 0.0], [[0.0, 1.0], [0.0, 0.0]], [1.0, 0.001])
  events = events_at([0.0]) + events_at([1.0, 3.0], "b")

  // The rates are 1, 1000 exp(-1000) and 1000 exp(-3000), and five events were expected.
  expect hawkes.log_likelihood(model, events, period).is_near(F64(1e6).ln() - 4005.0, 1e-9)
}

test "many kinds' likelihood agrees with a sum over every pair" (crowd: Crowd) {
  (model, events) = (crowd.model(), crowd.events())
  score = hawkes.log_likelihood(model, events, crowd_period)
  expect score.is_near(plain.log_likelihood(model, events, crowd_period), 1e-9)
}
