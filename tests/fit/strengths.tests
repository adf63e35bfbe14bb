// Tests that a fit finds the likeliest background rates and strengths.

import hawkes { Event, Model, Period, fit }
import ../helpers/crowd { Crowd, crowd_period }
import ../helpers/inputs { events_at }
import ../helpers/plain { Case, case_period, is_at_top }
import ../helpers/simulation { simulate_events }

const ten = Period { start: 0.0, end: 10.0 }

// Fits by expectation-maximization over every pair of events, which is slow and only ever climbs.
fn plain_fit(kinds: [Text], events: [Event], period: Period, fade_time: F64) -> Model {
  ones = List.filled(kinds.size, 1.0)
  zeros = List.filled(kinds.size, 0.0)
  fade_times = List.filled(kinds.size, fade_time)
  var model = Model(kinds, ones, List.filled(kinds.size, ones), fade_times)
  for _ in 0..40 {
    var rates = copy zeros, strengths = List.filled(kinds.size, zeros), exposures = copy zeros
    for event in events {
      exposures[plain.kind_of(model, event)] += 1.0 - ((event.time - period.end) / fade_time).exp()
    }

    for event in events {
      kind = plain.kind_of(model, event)
      rate = plain.rate(model, events, kind, event.time)
      rates[kind] += model.background_rates[kind] / rate / period.length()
      for source in events.filter(other => other.time < event.time) {
        from = plain.kind_of(model, source)
        strengths[from][kind] += plain.boost(model, source, kind, event.time) / rate
          / exposures[from]
      }
    }

    model = Model(kinds, rates, strengths, fade_times)
  }

  model
}

test "a fit is at least as likely as a plain one, and expects as many events as came" (case: Case) {
  events = case.events()
  if events.is_empty() { return }

  fade_time = case.model().fade_times[0]
  model = fit(events, case_period, :fixed(fade_time))
  rival = plain_fit(model.kinds, events, case_period, fade_time)
  score = plain.log_likelihood(model, events, case_period)
  expect score >= plain.log_likelihood(rival, events, case_period) - 1e-8

  for kind, name in model.kinds {
    expected = plain.expected_count(model, events, kind, case_period.start, case_period.end)
    expect expected.is_near(F64(events.count(event => event.kind == name)), 1e-6)
  }
}

test "a known fade time gives back the rates and strengths" {
  truth = Model(["alarm", "fault"], [0.05, 0.1], [[0.2, 0.0], [0.9, 0.4]], [0.5, 0.5])
  period = Period { start: 0.0, end: 30_000.0 }
  model = fit(simulate_events(truth, period, 1).events, period, :fixed(0.5))
  expect model.kinds == truth.kinds and model.fade_times == truth.fade_times
  for to in 0..2 {
    expect model.background_rates[to].is_near(truth.background_rates[to], 0.005)
    for from in 0..2 {
      expect model.strengths[from][to].is_near(truth.strengths[from][to], 0.04)
    }
  }
}

test "a boost that has nearly faded still counts, if the background is fainter" {
  events = events_at([0.0]) + events_at([30.0], "b")
  model = fit(events, Period { start: 0.0, end: 1e15 }, :fixed(1.0))
  expect model.strengths[0][1].is_near(1.0, 1e-9) and model.background_rates[1] == 0.0
}

test "a kind that only comes at the last instant triggers nothing, and can be triggered" {
  model = fit(events_at([9.9]) + events_at([10.0], "b"), ten, :fixed(0.5))
  expect model.strengths[1] == [0.0, 0.0] and model.strengths[0][1] > 0.0
}

test "evenly spaced events trigger nothing" {
  model = fit(events_at([1.0, 3.0, 5.0, 7.0, 9.0]), ten, :fixed(0.5))
  expect model.strengths == [[0.0]] and model.background_rates[0].is_near(0.5, 1e-9)
}

test "events at one instant trigger nothing" {
  time = each(0.0, 4.0, 10.0)
  model = fit(events_at([time, time]) + events_at([time], "b"), ten, :fixed(0.5))
  expect model.strengths == [[0.0, 0.0], [0.0, 0.0]]
  expect model.background_rates[0].is_near(0.2, 1e-9)
}

test "no rate or strength of many kinds can be changed for the better" (crowd: Crowd) {
  events = crowd.events()
  model = hawkes.fit(events, crowd_period, each(:common, :per_kind, :fixed(0.3)))
  expect model.kinds == Set.of(events.map(event => event.kind)).keys().sorted()

  for target, name in model.kinds {
    fade_time = model.fade_times[target]
    var background_gain = 0.0, gains = List.filled(model.kinds.size, 0.0), costs = copy gains
    for event in events {
      costs[plain.kind_of(model, event)] += 1.0
        - ((event.time - crowd_period.end) / fade_time).exp()
      if event.kind != name { continue }

      rate = plain.rate(model, events, target, event.time)
      background_gain += 1.0 / rate
      for source in events.filter(other => other.time < event.time) {
        faded = ((source.time - event.time) / fade_time).exp()
        gains[plain.kind_of(model, source)] += faded / fade_time / rate
      }
    }

    expect is_at_top(model.background_rates[target], background_gain, crowd_period.length())
    for source, gain in gains {
      expect is_at_top(model.strengths[source][target], gain, costs[source])
    }
  }
}
