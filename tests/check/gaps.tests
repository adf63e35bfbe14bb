// Tests how the check judges a kind's gaps: by their distance, the longest, and the final silence.

import hawkes { Calendar, Event, Model, Outage, Period, check_fit }
import ../helpers/inputs { bursty_pair, events_at, until, untriggered }
import ../helpers/plain_calendar { recorded }
import ../helpers/simulation { simulate_events }

const period = Period { start: 100.0, end: 1100.0 }

test "gaps are judged by their distance" {
  // Tables give 0.563 as the distance that five gaps reach 5% of the time.
  gap = -F64(1.0 - 0.563).ln()
  events = events_at(List.filled_by(5, at => F64(at + 1) * gap))
  found = check_fit(untriggered([1.0]), events, until(6.0 * gap)).by_kind[0]
  expect found.distance.is_near(0.563, 1e-12) and found.p_value.is_near(0.05, 0.003)
}

test "with no events, the p-value is the chance of none" {
  // These are exp(-2.9) and exp(-3.1).
  shorter = check_fit(untriggered([1.0]), [], until(2.9))
  expect shorter.p_value.is_near(0.055_023_220, 1e-9) and shorter.passes()

  longer = check_fit(untriggered([1.0]), [], until(3.1))
  expect longer.p_value.is_near(0.045_049_202, 1e-9) and not longer.passes()
}

test "a final silence is judged by the chance that any gap is that long" {
  found = check_fit(untriggered([1.0]), events_at([0.25, 1.0, 3.0]), until(8.0)).by_kind[0]
  expect found.gaps == [0.25, 0.75, 2.0] and found.final_silence == 5.0

  // Each of the four silences has a chance of exp(-5).
  expect found.p_value.is_near(0.026_951_788, 1e-9)
}

test "the longest gap is judged by 100 times the chance that any gap is that long" {
  events = events_at(each([12.0, 12.25, 13.0], [0.25, 12.25, 13.0], [0.25, 1.0, 13.0]))
  found = check_fit(untriggered([1.0]), events, until(13.5))

  // Each of the four silences has a chance of exp(-12).
  expect found.p_value.is_near(0.002_457_685, 1e-9)
}

test "events that stop early fail, though their gaps are right" {
  events = simulate_events(bursty_pair(), period, 1).events
  expect check_fit(bursty_pair(), events, period).passes()
  expect not check_fit(bursty_pair(), events, Period { ..period, end: 1200.0 }).passes()
  expect not check_fit(bursty_pair(), [], period).passes()
}

test "events that start late fail, though their other gaps are right" {
  events = simulate_events(bursty_pair(), period, 1).events
  expect not check_fit(bursty_pair(), events, Period { ..period, start: -1e6 }).passes()
}

type Tenths = Int where 0 <= it <= 10
type Length = Int where 1 <= it <= 2000

test "a silence that the model can't explain fails each kind, wherever it falls" (
  length: Length,
  place: Tenths,
  seed: u32,
) {
  // The background alone would bring 90 of one kind in this time, and 30 of the other.
  silence = 300.0
  from = F64(length * place) / 10.0
  events = simulate_events(bursty_pair(), until(F64(length)), seed).events.map(event => {
    Event { ..event, time: event.time + if event.time < from { 0.0 } else { silence } }
  })

  check = check_fit(bursty_pair(), events, until(F64(length) + silence))
  expect check.by_kind.all(found => found.p_value < 1e-6) and not check.passes(1e-6)
}

test "a silence only counts against a model if it was watched" {
  truth = Model(["a"], [1.0], [[0.3]], [0.5])
  long = Period { start: 0.0, end: 1000.0 }
  start = each(0.0, 400.0, 950.0)
  calendar = Calendar { outages: [Outage { start, end: start + 50.0 }] }
  events = recorded(calendar, simulate_events(truth, long, 1).events)
  expect check_fit(truth, events, long, calendar: calendar).passes()
  expect not check_fit(truth, events, long).passes()
}
