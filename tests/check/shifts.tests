// Tests how the check judges a kind's count in each shift.
// test/check_parts_and_shifts.stet counts its verdicts on many more records.

import hawkes { Calendar, Change, Event, Model, check_fit }
import ../helpers/inputs { even_times, events_at, shifts_from, until, untriggered }

fn shop(closed_rate: F64) -> Model {
  Model.with_shifts(["a"], ["open", "closed"], [[1.0, closed_rate]], [[0.0]], [1.0])
}

test "50 events while closed fail a rate that expects a millionth of one, and pass the right one" {
  calendar = shifts_from([(0.0, "open"), (2000.0, "closed")])
  events = events_at(even_times() + List.filled_by(50, at => 2020.0 + 20.0 * F64(at)))
  expect check_fit(shop(1e-9), events, until(3000.0), [], calendar).p_value < 1e-6
  expect check_fit(shop(0.05), events, until(3000.0), [], calendar).passes()
}

// Shifts that take turns, each for 1 at a time. Kind b has a rate of 1 in all but the quiet one.
data Rota {
  shift_count: Int where 2 <= it <= 40,
  quiet_place: u8,
  unit_power: Int where -9 <= it <= 9,
}

fn Rota.quiet(self) -> Int { Int(@quiet_place) % @shift_count }

fn Rota.round_count(self) -> Int { 2000.ceil_div(@shift_count - 1) }

// The start of one of the quiet shift's turns.
fn Rota.turn(self, round: Int) -> F64 { F64(round * @shift_count + @quiet()) }

// Some times that are spread over the quiet shift's turns.
fn Rota.quiet_times(self, count: Int, offset: F64) -> List<F64> {
  List.filled_by(count, at => @turn(at * @round_count() / count) + offset)
}

// The even times, with the quiet shift's turns put between them.
fn Rota.busy_times(self) -> List<F64> {
  busy_count = F64(@shift_count - 1)
  stretch = busy_count * F64(@round_count()) / 2000.0
  even_times().map(even => {
    time = even * stretch
    time + ((time - F64(@quiet())) / busy_count).floor() + 1.0
  })
}

fn Rota.p_value(self, times: [F64], quiet_expected: F64) -> F64 {
  unit = F64(10).powi(@unit_power)
  shifts = List.filled_by(@shift_count, at => "shift {at}")
  turn_count = @round_count() * @shift_count
  changes = List.filled_by(turn_count, at => {
    Change { time: unit * F64(at), shift: shifts[at % @shift_count] }
  })

  var rates = List.filled(@shift_count, 2000.0 / F64(turn_count - @round_count()) / unit)
  rates[@quiet()] = quiet_expected / F64(@round_count()) / unit
  model = Model.with_shifts(
    ["a", "b"],
    shifts,
    [List.filled(@shift_count, 0.0), rates],
    [[0.0, 0.0], [0.0, 0.0]],
    [1.0, 1.0],
  )

  events = events_at(times.map(time => unit * time), "b")
  check = check_fit(model, events, until(unit * F64(turn_count)), [], Calendar { changes })
  check.by_kind[1].p_value
}

test "a shift that's far out fails its kind, however its time is scattered" (rota: Rota) {
  (without, with_30) = (rota.busy_times(), rota.busy_times() + rota.quiet_times(30, 0.5))
  expect rota.p_value(with_30, 30.0) > 0.05 and rota.p_value(without, 1e-6) > 0.05
  expect rota.p_value(with_30, 1.0) < 1e-6 and rota.p_value(without, 30.0) < 1e-6
}

test "events as a quiet shift starts count in it, unless times are coarse enough to move them" {
  rota = Rota { shift_count: 2, quiet_place: 1, unit_power: 0 }
  expect rota.p_value(rota.busy_times() + rota.quiet_times(30, 0.0), 1e-6) < 1e-6

  step = each(1.0 / 64.0, 1.0 / 128.0)
  rounded = rota.busy_times().map(time => step * (time / step).round())
  expect rounded.count(time => time % 2.0 == 1.0) >= 5 and rota.p_value(rounded, 1e-6) > 0.05
}

test "a shift with no watched time isn't judged, and doesn't excuse the others" {
  calendar = shifts_from([(0.0, "open"), (1.0, "closed"), (1.001, "open"), (2000.0, "late")])
  model = Model.with_shifts(["a"], ["open", "late", "closed"], [[1.0, 1e-9, 1e-3]], [[0.0]], [1.0])
  expect check_fit(model, events_at(even_times() + [2000.0]), until(2000.0), [], calendar).passes()

  events = events_at(even_times() + [1.0005])
  check = check_fit(model, events, until(2000.0), [], calendar)
  expect check == check_fit(shop(1e-3), events, until(2000.0), [], calendar)

  // This is 100 times 1e-6 * exp(1 - 1e-6), for both tests of two shifts.
  expect check.p_value.is_near(0.001_087_312, 1e-9)
}

// A day starts at each even time, and a night at each odd one.
fn short_days() -> Calendar {
  Calendar {
    changes: List.filled_by(480, at => Change { time: F64(at), shift: ["day", "night"][at % 2] }),
  }
}

// Each of these comes a set time after a night starts.
fn after_nightfall(delay: F64) -> List<Event> {
  starts = [
    9, 39, 41, 57, 105, 111, 135, 135, 147, 181, 185, 203, 271, 279, 305, 307, 321, 363, 369, 389,
    389, 399, 431, 435,
  ]
  events_at(starts.map(start => F64(start) + delay))
}

test "an event on a change counts against too few in both shifts, and a later one only in its own" {
  model = Model.with_shifts(["a"], ["day", "night"], [[0.05, 0.05]], [[0.0]], [1.0])
  on_changes = check_fit(model, after_nightfall(0.0), until(480.0), [], short_days())
  expect on_changes.p_value.is_near(0.9945, 5e-5)

  // The days are empty where they expect 12, so this is 100 * 4 * exp(-12).
  later = check_fit(model, after_nightfall(0.5), until(480.0), [], short_days())
  expect later.p_value.is_near(0.002_457_7, 5e-8)
}

test "a steady model has no shifts to judge, whatever the calendar says" {
  model = untriggered([0.05])
  check = check_fit(model, after_nightfall(0.5), until(480.0), [], short_days())
  expect check.p_value.is_near(0.9945, 5e-5)
  expect check == check_fit(model, after_nightfall(0.5), until(480.0))
}
