import ../../tests/helpers/inputs { untriggered }
import ../calendar { Calendar }
import ../input
import ../timeline { Event, Period }
import ./arrivals { arrivals_of }

type Name = a | b | c
type Tick = Int where 0 <= it <= 20
type Power = Int where -38 <= it <= 16

// A tied event never counts toward too many, and counts twice against too few.
fn Tally.count_plainly(edit self, is_tied: Bool) {
  @fewest += Int(not is_tied)
  @most += 1 + Int(is_tied)
}

// Looks at every pair of events, on a clock that's the time multiplied by a rate.
fn plain_window(events: [Event], jumps: [F64], source: Str, rate: F64, length: F64) -> Tally {
  starts = events.filter(event => event.kind == source).map(event => event.time).sorted()
  var window = Tally {}
  for at, start in starts {
    next = starts.get(at + 1)
    window.expected += min(rate * ((next else 20.0) - start), length)
    for event in events {
      if event.kind != "b" or not (start <= event.time < (next else 21.0)) { continue }
      if rate * (event.time - start) >= length { continue }

      is_tied = events.count(other => other.time == event.time) > 1 or jumps.has(event.time)
      window.count_plainly(is_tied)
    }
  }

  window
}

// The same for the windows at b's own events, each of which can only hold the next.
fn plain_own_window(events: [Event], jumps: [F64], rate: F64, length: F64) -> Tally {
  times = events.filter(event => event.kind == "b").map(event => event.time).sorted()
  var window = Tally {}
  for at, start in times {
    window.expected += min(rate * ((times.get(at + 1) else 20.0) - start), length)
    next = times.get(at + 1) else continue
    if rate * (next - start) >= length { continue }

    is_tied = events.count(other => other.time == next) > 1 or jumps.has(next)
    window.count_plainly(is_tied)
  }

  window
}

test "windows agree with a look at every pair" (
  marks: List<(Tick, Name)>,
  power: Power,
  jump_ticks: List<Tick>,
) {
  jumps = jump_ticks.map(tick => F64(tick))
  events = marks.map(((tick, name)) => Event { time: F64(tick), kind: name.name })
  model = untriggered([1.0, 1.0, 1.0])
  record = input.for_model(model, events, Period { start: -1.0, end: 20.0 }, [], Calendar {})
  var arrivals = arrivals_of(model, record, 1)
  for edit arrival in arrivals {
    if jumps.has(arrival.time) { arrival.edge = :resumption }
  }

  rate = F64(2).powi(power)
  clock = record.timeline.entries.map(entry => rate * entry.time) + [rate * 20.0]

  var plain = Windows {}
  for length in -32..=15 {
    plain.own.push(plain_own_window(events, jumps, rate, F64(2).powi(length)))
  }

  for source in ["a", "c"] {
    for length in -32..=15 {
      plain.others.push(plain_window(events, jumps, source, rate, F64(2).powi(length)))
    }
  }

  expect after_each_kind(record.timeline, 1, arrivals, clock) == plain
}
