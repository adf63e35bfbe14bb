import ../../tests/helpers/inputs { events_at, until }
import ../calendar { Change, Outage }
import ../input

// How the last of some a's counts, as (fewest, most) in a window, a part and a shift, and then in
// any old shift. There's a b at 3. The rate of a rises at 10, stays level at 20, and falls at 30.
fn counts_of(times: [F64]) -> List<(Size, Size)> {
  shifts: List<Text> = ["quiet", "busy", "as busy"]
  model = Model.with_shifts(
    ["a", "b"],
    shifts,
    [[1.0, 2.0, 2.0], [1.0, 1.0, 1.0]],
    [[0.0, 0.0], [0.0, 0.0]],
    [1.0, 1.0],
  )
  calendar = Calendar {
    changes: List.filled_by(4, at => Change { time: F64(10 * at), shift: shifts[at % 3] }),
    outages: [Outage { start: 5.0, end: 6.0 }, Outage { start: 6.0, end: 7.0 }],
  }

  events = events_at(times) + events_at([3.0], "b")
  record = input.for_model(model, events, until(40.0), [], calendar)
  arrival = arrivals_of(model, record, 0)[times.size - 1]
  var tallies: List<Tally> = [arrival.in_window(), arrival.in_part(), arrival.in_shift()]
  if arrival.in_old_shift() is some(tally) { tallies.push(tally) }
  tallies.map(tally => (tally.fewest, tally.most))
}

test "an event that's alone at its instant counts once everywhere" {
  expect counts_of([each(2.0, 5.0, 40.0)]) == [(1, 1), (1, 1), (1, 1)]
}

test "a tie is excused in a window, and a repeat of its own kind in a part too" {
  expect counts_of([3.0]) == [(0, 2), (1, 1), (1, 1)]
  expect counts_of([2.0, 2.0]) == [(0, 2), (0, 1), (1, 1)]
}

test "a resumption is only excused in a shift if no watched time follows it" {
  expect counts_of([each(0.0, 7.0)]) == [(0, 2), (0, 1), (1, 1)]
  expect counts_of([6.0]) == [(0, 2), (0, 1), (0, 1)]
}

test "a change is excused in a window if the rate rises, and in a shift unless it falls" {
  expect counts_of([10.0]) == [(0, 2), (1, 1), (0, 1), (0, 1)]
  expect counts_of([20.0]) == [(1, 1), (1, 1), (0, 1), (0, 1)]
  expect counts_of([30.0]) == [(1, 1), (1, 1), (1, 1), (0, 1)]
}
