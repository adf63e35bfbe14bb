// Tests how the check judges a kind's count in a part of the period. test/rates.stet counts its
// verdicts on many more records.

import hawkes { Model, Period, check_fit }
import ./plain { events_at }
import ./simulation { even_times }

fn until(end: F64) -> Period { Period { start: 0.0, end } }

fn steady() -> Model { Model(["a"], [1.0], [[0.0]], [1.0]) }

test "a steady model fails on halves of 1,303 and 697 events" {
  times = even_times()
    .map(time => if time < 1300.0 { time / 1.3 } else { 1000.0 + (time - 1300.0) / 0.7 })
  expect times.count(time => time < 1000.0) == 1303
  expect check_fit(steady(), events_at(times), until(2000.0)).p_value < 1e-6
}
