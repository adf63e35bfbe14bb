import hawkes { Check, Event, Model, Period, check_fit }
import random
import ./helpers/inputs { events_at, until, untriggered }
import ./helpers/plain { Case, case_period }
import ./helpers/simulation { simulate_events }

const period = Period { start: 100.0, end: 1100.0 }

fn bursty() -> Model {
  Model(["a", "b"], [0.3, 0.1], [[0.5, 0.4], [0.0, 0.3]], [0.2, 1.0])
}

test "a check passes from its level up, which is 0.05 unless another is given" {
  expect Check { by_kind: [], p_value: 0.05 }.passes()
  expect not Check { by_kind: [], p_value: F64(0.05).nextafter(0.0) }.passes()

  level = each(1e-9, 0.01, 0.5)
  expect Check { by_kind: [], p_value: level }.passes(level)
  expect not Check { by_kind: [], p_value: level.nextafter(0.0) }.passes(level)
}

test "with no events, the p-value is the chance of none" {
  // These are exp(-2.9) and exp(-3.1).
  shorter = check_fit(untriggered([1.0]), [], until(2.9))
  expect shorter.p_value.is_near(0.055_023_220, 1e-9) and shorter.passes()

  longer = check_fit(untriggered([1.0]), [], until(3.1))
  expect longer.p_value.is_near(0.045_049_202, 1e-9) and not longer.passes()
}

test "a final silence is judged by the chance that any gap is that long" {
  found = check_fit(untriggered([1.0]), events_at([0.25, 1.0, 3.0]), until(8.0)).by_kind[0]
  expect found.gaps == [0.25, 0.75, 2.0] and found.final_silence == 5.0

  // Each of the four silences has a chance of exp(-5).
  expect found.p_value.is_near(0.026_951_788, 1e-9)
}

test "the longest gap is judged by 100 times the chance that any gap is that long" {
  events = events_at(each([12.0, 12.25, 13.0], [0.25, 12.25, 13.0], [0.25, 1.0, 13.0]))
  found = check_fit(untriggered([1.0]), events, until(13.5))

  // Each of the four silences has a chance of exp(-12).
  expect found.p_value.is_near(0.002_457_685, 1e-9)
}

test "a count is judged against all that the period should bring, even from its first instant" {
  events = events_at([each(0.0, 0.5, 1.0)])

  // This is 100 times 1e-4 * exp(1 - 1e-4).
  expect check_fit(untriggered([1e-4]), events, until(1.0)).p_value.is_near(0.027_180_100, 1e-9)
  expect check_fit(untriggered([1.0]), events, until(1.0)).passes()
}

test "gaps are judged by their distance" {
  // Tables give 0.563 as the distance that five gaps reach 5% of the time.
  gap = -F64(1.0 - 0.563).ln()
  events = events_at(List.filled_by(5, at => F64(at + 1) * gap))
  found = check_fit(untriggered([1.0]), events, until(6.0 * gap)).by_kind[0]
  expect found.distance.is_near(0.563, 1e-12) and found.p_value.is_near(0.05, 0.003)
}

test "the overall p-value is the smallest times the number of kinds, and at most 1" {
  count = each(1, 2, 7)
  var rates = List.filled(count, 0.0)
  expect check_fit(untriggered(rates), [], until(1.0)).p_value == 1.0

  rates[each(0..count)] = F64(100).ln()
  check = check_fit(untriggered(rates), [], until(1.0))
  expect check.by_kind.map(found => found.kind) == untriggered(rates).kinds
  expect check.p_value.is_near(0.01 * F64(count), 1e-12)
}

test "rescaled times agree with a sum over every pair" (case: Case) {
  model = case.model()
  events = case.events()
  for kind, found in check_fit(model, events, case_period).by_kind {
    times = events.filter(event => event.kind == found.kind).map(event => event.time).sorted()
    expect found.gaps.size == times.size and 0.0 <= found.p_value <= 1.0

    var clock = 0.0
    for at, gap in found.gaps + [found.final_silence] {
      clock += gap
      time = times.get(at) else case_period.end
      expect clock.is_near(plain.expected_count(model, events, kind, case_period.start, time), 1e-9)
    }
  }
}

test "the true model fails by chance about as often as the level says" {
  short = Period { start: 100.0, end: 300.0 }
  var failures = 0
  for seed in 0..400 {
    events = simulate_events(bursty(), short, seed).events
    if not check_fit(bursty(), events, short).passes(0.2) { failures += 1 }
  }

  expect 40 <= failures <= 80
}

test "a true model of rare kinds fails by chance no more often than the level says" {
  rare = untriggered(List.filled(10, each(0.001, 0.02, 0.3)))
  var failures = 0
  for seed in 0..400 {
    events = simulate_events(rare, until(1.0), seed).events
    if not check_fit(rare, events, until(1.0)).passes() { failures += 1 }
  }

  expect failures <= 20
}

test "a model with the right average rates and no bursts fails" {
  events = simulate_events(bursty(), period, 1).events
  expect not check_fit(untriggered([0.6, 0.486]), events, period).passes(1e-6)
}

test "the check says which kind is wrong" {
  slow_a = Model(["a", "b"], [0.3, 0.1], [[0.5, 0.4], [0.0, 0.3]], [5.0, 1.0])
  check = check_fit(slow_a, simulate_events(bursty(), period, 1).events, period)
  expect check.by_kind[0].p_value < 1e-6 and check.by_kind[1].p_value > 0.01
  expect not check.passes()
}

test "events that stop early fail, though their gaps are right" {
  events = simulate_events(bursty(), period, 1).events
  expect check_fit(bursty(), events, period).passes()
  expect not check_fit(bursty(), events, Period { ..period, end: 1200.0 }).passes()
  expect not check_fit(bursty(), [], period).passes()
}

test "events that start late fail, though their other gaps are right" {
  events = simulate_events(bursty(), period, 1).events
  expect not check_fit(bursty(), events, Period { ..period, start: -1e6 }).passes()
}

type Tenths = Int where 0 <= it <= 10
type Length = Int where 1 <= it <= 2000

test "a silence that the model can't explain fails each kind, wherever it falls" (
  length: Length,
  place: Tenths,
  seed: u32,
) {
  // The background alone would bring 90 of one kind in this time, and 30 of the other.
  silence = 300.0
  from = F64(length * place) / 10.0
  events = simulate_events(bursty(), until(F64(length)), seed).events.map(event => {
    Event { ..event, time: event.time + if event.time < from { 0.0 } else { silence } }
  })

  check = check_fit(bursty(), events, until(F64(length) + silence))
  expect check.by_kind.all(found => found.p_value < 1e-6) and not check.passes(1e-6)
}

test "a few events of a kind that should almost never come fail the check" {
  (kind_count, event_count) = each((1, 1), (5, 2), (40, 3))
  var rates = List.filled(kind_count, 0.0)
  rates[0] = each(1e-9, 0.0)
  events = events_at(List.filled_by(event_count, at => F64(at + 1)))
  expect not check_fit(untriggered(rates), events, until(10.0)).passes()
}

// The chance of just this many events from a steady rate.
fn chance_of(count: Int, expected: F64) -> F64 {
  var chance = (-expected).exp()
  for nth in 1..=count { chance *= expected / F64(nth) }
  chance
}

type KindCount = Int where 1 <= it <= 50
type EventCount = Int where 0 <= it <= 30

test "a number of events that has almost no chance fails, whatever the number of kinds" (
  kind_count: KindCount,
  event_count: EventCount,
  seed: u32,
) {
  var rng = random.new(seed), rates = List.filled(kind_count, 0.0)
  kind = rng.below(kind_count)
  name = untriggered(rates).kinds[kind]
  events = events_at(List.filled_by(event_count, _ => rng.float()), name)
  for power in -120..=24 {
    rates[kind] = F64(1.5).powi(power)
    if chance_of(event_count, rates[kind]) > 1e-10 { continue }
    expect not check_fit(untriggered(rates), events, until(1.0)).passes()
  }
}

test "a rescaled time that overflows is refused" {
  expect check_fit(
    Model(["a"], [1e308], [[0.0]], [1.0]),
    events_at([200.0]),
    period,
  ) fails :overflow
}
