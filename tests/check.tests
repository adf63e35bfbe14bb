import hawkes { Model, Period, check_fit }
import ./plain { Case, case_period, events_at }
import ./simulation { simulate_events }

const period = Period { start: 100.0, end: 1100.0 }

fn bursty() -> Model {
  Model(["a", "b"], [0.3, 0.1], [[0.5, 0.4], [0.0, 0.3]], [0.2, 1.0])
}

test "rescaled times agree with a sum over every pair" (case: Case) {
  model = case.model()
  events = case.events()
  for kind, found in check_fit(model, events, case_period).by_kind {
    times = events.filter(event => event.kind == found.kind).map(event => event.time).sorted()
    expect found.gaps.size == times.size and 0.0 <= found.p_value <= 1.0

    var clock = 0.0
    for at, gap in found.gaps + [found.final_silence] {
      clock += gap
      time = times.get(at) else case_period.end
      expect clock.is_near(plain.expected_count(model, events, kind, case_period.start, time), 1e-9)
    }
  }
}

test "the true model fails by chance about as often as the level says" {
  short = Period { start: 100.0, end: 300.0 }
  var failures = 0
  for seed in 0..400 {
    events = simulate_events(bursty(), short, seed).events
    if not check_fit(bursty(), events, short).passes(0.2) { failures += 1 }
  }

  expect 40 <= failures <= 80
}

test "a model with the right average rates and no bursts fails" {
  steady = Model(["a", "b"], [0.6, 0.486], [[0.0, 0.0], [0.0, 0.0]], [1.0, 1.0])
  expect not check_fit(steady, simulate_events(bursty(), period, 1).events, period).passes(1e-6)
}

test "the check says which kind is wrong" {
  slow_a = Model(["a", "b"], [0.3, 0.1], [[0.5, 0.4], [0.0, 0.3]], [5.0, 1.0])
  check = check_fit(slow_a, simulate_events(bursty(), period, 1).events, period)
  expect check.by_kind[0].p_value < 1e-6 and check.by_kind[1].p_value > 0.01
  expect not check.passes()
}

test "events that stop early fail, though their gaps are right" {
  events = simulate_events(bursty(), period, 1).events
  expect check_fit(bursty(), events, period).passes()
  expect not check_fit(bursty(), events, Period { ..period, end: 1200.0 }).passes()
  expect not check_fit(bursty(), [], period).passes()
}

test "a rescaled time that overflows is refused" {
  expect check_fit(
    Model(["a"], [1e308], [[0.0]], [1.0]),
    events_at([200.0]),
    period,
  ) fails :overflow
}
