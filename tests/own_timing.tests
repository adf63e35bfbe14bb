// Tests how the check judges a kind's own timing. test/bursts.stet counts its verdicts on many more
// records.

import hawkes { Model, Period, check_fit }
import ./plain { events_at }
import ./simulation { even_times }

const period = Period { start: 0.0, end: 2000.0 }

fn steady() -> Model { Model(["a"], [1.0], [[0.0]], [1.0]) }

fn steady_p_value(times: [F64]) -> F64 { check_fit(steady(), events_at(times), period).p_value }

test "a storm of 50 among 2,000 steady events fails" {
  expect steady_p_value(even_times()) > 0.05

  storm = List.filled_by(50, at => 1000.0 + F64(at + 1) * 0.000_01)
  expect steady_p_value(even_times() + storm) < 1e-6
}
