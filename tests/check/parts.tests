// Tests how the check judges a kind's count in a part of the period.
// test/check_parts_and_shifts.stet counts its verdicts on many more records.

import hawkes { Calendar, Model, Outage, check_fit }
import ../helpers/inputs { even_times, events_at, until, untriggered }

test "a steady model fails on halves of 1,303 and 697 events" {
  times = even_times()
    .map(time => if time < 1300.0 { time / 1.3 } else { 1000.0 + (time - 1300.0) / 0.7 })
  expect times.count(time => time < 1000.0) == 1303
  expect check_fit(untriggered([1.0]), events_at(times), until(2000.0)).p_value < 1e-6
}

// A part of the watched time in which a kind's rate isn't what the model says. It's a tenth of that
// time or more, and starts anywhere.
data Drift {
  thousandths: Int where 100 <= it <= 500,
  place: Int where 0 <= it <= 1000,
  is_busier: Bool,
  has_outage: Bool,
  unit_power: Int where -9 <= it <= 9,
}

test "a part that's far out fails its kind wherever it lies, though the total is right" (
  drift: Drift,
) {
  length = 2.0 * F64(drift.thousandths)
  start = (2000.0 - length) * F64(drift.place) / 1000.0
  count = length + 10.0 * length.sqrt() * if drift.is_busier { 1.0 } else { -1.0 }
  other_rate = (2000.0 - count) / (2000.0 - length)
  watched_times = even_times().map(time => {
    inside = (time - start * other_rate).clamp(0.0, count)
    (time - inside) / other_rate + inside * length / count
  })

  // An outage that takes most of the period mustn't make the part any shorter.
  (unit, lost) = (F64(10).powi(drift.unit_power), if drift.has_outage { 1e6 } else { 0.0 })
  var calendar = Calendar {}
  if drift.has_outage {
    calendar.outages.push(Outage { start: 700.0 * unit, end: (700.0 + lost) * unit })
  }

  times = watched_times.map(time => unit * if time < 700.0 { time } else { time + lost })
  model = untriggered([0.0, 1.0 / unit])
  check = check_fit(model, events_at(times, "b"), until((2000.0 + lost) * unit), [], calendar)
  expect check.by_kind[1].p_value < 1e-6 and check.by_kind[0].p_value == 1.0
}

test "a long part is judged even if the model expects almost all of its events in another" {
  // A quake brings 2,000 shocks at once, and then one is due in the whole period.
  model = Model(["quake", "shock"], [0.001, 0.001], [[0.0, 2000.0], [0.0, 0.0]], [1.0, 0.1])
  prompt = even_times().map(time => -0.1 * (1.0 - time / 2000.0).ln())
  events = events_at([0.0], "quake") + events_at(prompt, "shock")
  expect check_fit(model, events, until(1000.0)).passes()

  late = List.filled_by(20, at => 500.0 + 25.0 * F64(at))
  expect check_fit(model, events + events_at(late, "shock"), until(1000.0)).p_value < 1e-6
}

test "five events in one slice are judged by their chance, for both tests of 2,080 parts" {
  events = events_at([101.0, 103.0, 105.0, 107.0, 109.0, 250.0, 400.0, 560.0])
  check = check_fit(untriggered([0.01]), events, until(640.0))

  // This is 4,160 * exp(5 - 0.1) * (0.1 / 5)^5.
  expect check.p_value.is_near(0.001_787_7, 5e-8)
}
