// Tests checking and scoring a period that had events before it.

import hawkes { Check, Event, Model, Period, check_fit, log_likelihood }
import ./helpers/inputs { events_at, halving }
import ./helpers/plain { Case, Cut, case_period }
import ./helpers/simulation { simulate_events }

// Returns a record's events in a period, and those before it.
fn split(record: [Event], period: Period) -> (List<Event>, List<Event>) {
  (
    record.filter(event => period.start <= event.time <= period.end),
    record.filter(event => event.time < period.start),
  )
}

fn check_part(model: Model, record: [Event], period: Period) -> Check {
  (events, earlier) = split(record, period)
  check_fit(model, events, period, earlier)
}

fn score_part(model: Model, record: [Event], period: Period) -> F64 {
  (events, earlier) = split(record, period)
  log_likelihood(model, events, period, earlier)
}

test "the true model passes a short period that starts in the middle of its bursts" {
  truth = Model(["a"], [2.0], [[0.9]], [1.0])
  var failures = 0
  for seed in 0..1000 {
    record = simulate_events(truth, Period { start: 0.0, end: 105.0 }, seed).events
    failures += Int(not check_part(truth, record, Period { start: 100.0, end: 105.0 }).passes())
  }

  expect failures <= 80
}

test "a period's score and rescaled times are its share of the whole record's" (
  case: Case,
  cut: Cut,
) {
  (model, record) = (case.model(), case.events())
  period = Period { ..case_period, start: case_period.start + F64(cut) / 4.0 }
  var score = 0.0
  for kind, found in check_part(model, record, period).by_kind {
    times = record
      .filter(event => event.kind == found.kind and event.time >= period.start)
      .map(event => event.time)
      .sorted()
    expect found.gaps.size == times.size

    before = plain.expected_count(model, record, kind, case_period.start, period.start)
    var clock = 0.0
    for at, gap in found.gaps + [found.final_silence] {
      clock += gap
      time = times.get(at) else period.end
      whole = plain.expected_count(model, record, kind, case_period.start, time)
      expect clock.is_near(whole - before, 1e-9)
    }

    for time in times { score += plain.rate(model, record, kind, time).ln() }
    score -= clock
  }

  expect score_part(model, record, period).is_near(score, 1e-9)
}

test "true links between kinds fail by chance about as often as the level says, on a later period" {
  truth = Model(["a", "b"], [1.0, 0.0], [[0.5, 0.6], [0.4, 0.2]], [2.0, 0.05])
  var failures = 0
  for seed in 0..400 {
    record = simulate_events(truth, Period { start: 0.0, end: 60.0 }, seed).events
    failures += Int(not check_part(truth, record, Period { start: 50.0, end: 60.0 }).passes())
  }

  expect 8 <= failures <= 32
}

const period_of_two = Period { start: 0.0, end: 2.0 }

test "one earlier event, worked by hand" {
  (earlier, gap, silence, score) = each(
    (events_at([-1.0]), 1.116_272, 1.358_834, -2.409_630),
    (events_at([]), 1.0, 1.316_060, -2.316_060),
  )

  events = events_at([1.0])
  found = check_fit(halving(), events, period_of_two, earlier).by_kind[0]
  expect found.gaps.size == 1 and found.gaps[0].is_near(gap, 1e-6)
  expect found.final_silence.is_near(silence, 1e-6)
  expect log_likelihood(halving(), events, period_of_two, earlier).is_near(score, 1e-6)
}

test "an earlier event's boost never fades to 0" {
  model = Model(["a", "b"], [0.0, 0.0], [[0.0, 1.0], [0.0, 0.0]], [1.0, 1.0])
  score = log_likelihood(model, events_at([1.0], "b"), period_of_two, events_at([-5000.0]))
  expect score.is_near(-5001.0, 1e-9)
}
