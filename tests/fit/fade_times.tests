// Tests that a fit finds the likeliest fade times, in any unit and any order of events.

import hawkes { Event, Model, Period, fit, log_likelihood }
import random
import ../helpers/inputs { events_at }
import ../helpers/plain { Case, case_period }
import ../helpers/simulation { simulate_events }

fn is_within(found: F64, truth: F64, share: F64) -> Bool { found.is_near(truth, share * truth) }

fn pair(fade_times: [F64]) -> Model {
  Model(["alarm", "fault"], [0.05, 0.1], [[0.2, 0.0], [0.9, 0.4]], fade_times)
}

test "the fade time is found, whatever its scale" {
  fade_time = each(1e-6, 0.01, 5.0)
  truth = Model(["a"], [0.1], [[0.6]], [fade_time])
  period = Period { start: 0.0, end: 10_000.0 }
  events = simulate_events(truth, period, 1).events
  model = fit(events, period)
  expect is_within(model.fade_times[0], fade_time, 0.15)
  expect is_within(model.strengths[0][0], 0.6, 0.1)
    and is_within(model.background_rates[0], 0.1, 0.15)
  expect log_likelihood(model, events, period) >= log_likelihood(truth, events, period)
}

test "each kind can have a fade time of its own" {
  period = Period { start: 0.0, end: 10_000.0 }
  events = simulate_events(pair([0.02, 3.0]), period, 1).events
  model = fit(events, period, :per_kind)
  expect is_within(model.fade_times[0], 0.02, 0.1) and is_within(model.fade_times[1], 3.0, 0.2)
  expect hawkes.check_fit(model, events, period).passes()
  expect not hawkes.check_fit(fit(events, period), events, period).passes()
}

test "the order of the events changes nothing" (case: Case) {
  events = case.events()
  if events.is_empty() { return }
  for fading in [hawkes.Fading.common, :per_kind, :fixed(0.5)] {
    expect fit(events, case_period, fading) == fit(events.reversed(), case_period, fading)
  }
}

test "events at one instant don't make a fade time shorter than every gap" (case: Case) {
  events = case.events()
  if events.is_empty() { return }
  expect fit(events, case_period, :per_kind).fade_times.all(time => 0.249_999 < time <= 5.0)
}

test "the unit and the origin of time change nothing" {
  hours = Period { start: 0.0, end: 1000.0 }
  events = simulate_events(pair([0.5, 0.5]), hours, 1).events
  in_hours = fit(events, hours)

  (origin, scale) = each((1.8e12, 3.6e6), (-5e-98, 1e-100), (0.0, 1e100))
  moved = fit(events.map(event => Event { ..event, time: origin + scale * event.time }), Period {
    start: origin,
    end: origin + scale * hours.end,
  })

  for to in 0..2 {
    expect is_within(moved.fade_times[to] / scale, in_hours.fade_times[to], 1e-4)
    expect is_within(moved.background_rates[to] * scale, in_hours.background_rates[to], 1e-4)
    for from in 0..2 {
      expect moved.strengths[from][to].is_near(in_hours.strengths[from][to], 1e-4)
    }
  }
}

test "no fixed fade time does better than the fitted ones" (case: Case) {
  events = case.events()
  if events.is_empty() { return }

  common = log_likelihood(fit(events, case_period), events, case_period)
  per_kind = log_likelihood(fit(events, case_period, :per_kind), events, case_period)
  expect per_kind >= common - 1e-5
  for step in 0..20 {
    fixed = fit(events, case_period, :fixed(5.0 * F64(0.8).powi(step)))
    expect common >= log_likelihood(fixed, events, case_period) - 1e-5
  }
}

test "a lone event is background" {
  model = fit(events_at([3.0]), Period { start: 0.0, end: 10.0 })
  expect model.strengths == [[0.0]] and model.background_rates[0].is_near(0.1, 1e-9)
}

test "a faint trigger that only shows between two scanned fade times is found" {
  events = events_at([0.0, 0.0, 4.0], "a")
    + events_at([0.0, 0.0, 0.0, 0.0, 0.0, 2.0, 2.0, 3.0, 3.0, 3.0], "b")
    + events_at([5.0, 6.0, 8.0, 9.0, 9.0, 10.0, 11.0], "b")
    + events_at([1.0, 3.0, 7.0], "c")
  model = fit(events, Period { start: 0.0, end: 20.0 }, :per_kind)
  expect model.strengths.any(row => row[1] > 0.0) and is_within(model.fade_times[1], 2.4, 0.05)
}

test "the higher of two peaks between two scanned fade times is found" {
  events = events_at([0.0, 0.0, 0.0, 0.0, 7.0, 15.0, 16.0], "a")
    + events_at([6.0, 14.0], "b")
    + events_at([3.0, 7.0, 8.0], "c")

  // The lower peak is at 2.2.
  expect is_within(fit(events, Period { start: 0.0, end: 20.0 }).fade_times[0], 1.4, 0.05)
}

test "a low peak between two level fade times is found" {
  events = events_at([0.0], "a") + events_at([2.0, 2.0, 12.0], "b")

  // The lower peak is at 6.1.
  expect is_within(fit(events, Period { start: 0.0, end: 20.0 }).fade_times[0], 2.45, 0.05)
}

// Compares the fit of a record that's long enough for the coarser scan with 100 fixed fade times.
fn expect_highest_peak(truth: Model, seed: Int) {
  period = Period { start: 0.0, end: 100_000.0 }
  events = simulate_events(truth, period, seed).events
  expect events.size >= 1000

  found = log_likelihood(fit(events, period), events, period)
  for step in 0..100 {
    fixed = fit(events, period, :fixed(period.length() * F64(0.83).powi(step)))
    expect found >= log_likelihood(fixed, events, period) - 1e-5
  }
}

test "a long record with bursts on two time scales gets the likelier one" {
  truth = Model(["a", "b"], [0.006, 0.006], [[0.02, 0.0], [0.0, 0.1]], [0.1, 10.0])

  // Most records survive a coarse scan. These don't: a spacing of 7 ends on the lower peak for the
  // first two, and 3.5 for the others. Each time scale is the likelier in one of each pair.
  expect_highest_peak(truth, each(149, 459, 342, 573))
}

test "a long record with only chance bursts gets the highest of its low peaks" {
  // A spacing of 1.4 misses these.
  expect_highest_peak(Model(["a"], [0.012], [[0.0]], [1.0]), each(445, 579))
}

test "a rare kind in a long record gets the higher of its low peaks" {
  var rng = random.new(1475)
  rare = List.filled_by(2 + rng.below(30), _ => Event {
    time: 1000.0 * rng.float(),
    kind: if rng.below(2) == 0 { "a" } else { "b" },
  })

  frequent = events_at(List.filled_by(1000, _ => 1000.0 * rng.float()), "c")
  model = fit(rare + frequent, Period { start: 0.0, end: 1000.0 }, :per_kind)

  // The lower peak is at 163.
  expect is_within(model.fade_times[0], 22.3, 0.01)
}

test "the search reaches from the shortest gap to the period's length" {
  period = Period { start: 0.0, end: 100.0 }
  delay = each(0.5, 1e-12)
  pair_fit = fit(events_at([0.0]) + events_at([delay], "b"), period)
  expect is_within(pair_fit.fade_times[0], delay, 1e-4)

  // A gap that's finer than the period's times is as good as 2^-52 of it.
  finest_fit = fit(events_at([0.0]) + events_at([1e-30], "b"), period)
  expect is_within(finest_fit.fade_times[0], 100.0 * F64(2).powi(-52), 1e-4)

  // These follow-ons never slow down, so their boost isn't seen to fade.
  rising = events_at([50.0]) + events_at([70.0, 85.0, 100.0], "b")
  expect fit(rising, period).fade_times[0] == 100.0
}
