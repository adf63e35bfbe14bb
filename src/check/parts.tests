import ../../tests/helpers/inputs { down, until, untriggered }
import ../input
import ../timeline { Event }
import ./arrivals { arrivals_of }

type Name = a | b
type Tick = Int where 0 <= it <= 80

// Of 80 ticks, 64 are watched, so each watched tick is a slice.
const outages: List<(F64, F64)> = [(0.0, 4.0), (20.0, 24.0), (24.0, 28.0), (76.0, 80.0)]

test "runs of slices agree with a look at every event" (marks: List<(Tick, Name)>) {
  starts = List
    .filled_by(80, tick => F64(tick))
    .filter(time => not outages.any(((start, end)) => start <= time < end))

  events = marks
    .map(((tick, name)) => Event { time: F64(tick), kind: name.name })
    .filter(event => not outages.any(((start, end)) => start < event.time < end))
  model = untriggered([1.0, 1.0])
  record = input.for_model(model, events, until(80.0), [], down(outages))
  expect slice_starts(record.watch) == starts

  times = events.filter(event => event.kind == "b").map(event => event.time)
  clock = List.filled_by(65, at => F64(at * at))

  var plain = List<Tally>()
  for first in 0..64 {
    for end in first + 1..=64 {
      (from, until) = (if first == 0 { 0.0 } else { starts[first] }, starts.get(end) else 81.0)
      var held = times.filter(time => from <= time < until).sorted()
      most = held.size
      held.dedup()
      fewest = held.count(time => starts.has(time - 1.0))
      plain.push(Tally { expected: clock[end] - clock[first], fewest, most })
    }
  }

  expect tallies(arrivals_of(model, record, 1), starts, clock) == plain
}
