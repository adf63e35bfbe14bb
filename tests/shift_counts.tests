// Tests how the check judges a kind's count in each shift. test/rates.stet counts its verdicts on
// many more records.

import hawkes { Calendar, Change, Model, Period, check_fit }
import ./plain { events_at }
import ./simulation { even_times }

fn until(end: F64) -> Period { Period { start: 0.0, end } }

fn shop(closed_rate: F64) -> Model {
  Model.with_shifts(["a"], ["open", "closed"], [[1.0, closed_rate]], [[0.0]], [1.0])
}

test "50 events while closed fail a rate that expects a millionth of one, and pass the right one" {
  changes: List<Change> = [
    Change { time: 0.0, shift: "open" },
    Change { time: 2000.0, shift: "closed" },
  ]
  events = events_at(even_times() + List.filled_by(50, at => 2020.0 + 20.0 * F64(at)))
  expect check_fit(shop(1e-9), events, until(3000.0), [], Calendar { changes }).p_value < 1e-6
  expect check_fit(shop(0.05), events, until(3000.0), [], Calendar { changes }).passes()
}
