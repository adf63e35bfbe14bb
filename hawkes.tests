// Tests whole analyses. tests/README.md says where each rule is tested.

import ./tests/helpers/inputs { events_at }
import ./tests/helpers/simulation { simulate_events }

test "an analysis recovers the process that made the events" {
  truth = Model(["alarm", "fault"], [0.02, 0.05], [[0.0, 0.0], [1.5, 0.4]], [0.5, 0.5])
  period = Period { start: 0.0, end: 10_000.0 }
  sample = simulate_events(truth, period, 1)
  analysis = analyze(sample.events, period)

  expect (analysis.model.strength("fault", "alarm") else 0.0).is_near(1.5, 0.1)
  expect analysis.check.passes()

  // A fault's cascade has 1 / 0.6 faults, each with 1.5 alarms.
  sizes = analysis.cascade_sizes else panic("this process settles")
  expect sizes[0].is_near(1.0, 0.1) and sizes[1].is_near(2.5 / 0.6, 0.4)

  var right = 0
  for event, cause in analysis.forest.causes {
    right += Int(cause.is_background() == (sample.parents[event] is none))
  }

  expect right > sample.events.size * 9 / 10
}

test "an analysis chooses its fade times as it's asked to" {
  truth = Model(["alarm", "fault"], [0.05, 0.1], [[0.2, 0.0], [0.9, 0.4]], [0.02, 3.0])
  period = Period { start: 0.0, end: 1000.0 }
  events = simulate_events(truth, period, 1).events

  own = analyze(events, period, :per_kind)
  expect own.model.fade_times[0].is_near(0.02, 0.005) and own.model.fade_times[1].is_near(3.0, 1.5)
  expect own.check.passes()

  common = analyze(events, period, :common)
  expect common.model.fade_times[0] == common.model.fade_times[1] and not common.check.passes()
  expect analyze(events, period).model == common.model

  expect analyze(events, period, :fixed(0.25)).model.fade_times == [0.25, 0.25]
}

test "a runaway process has family trees and no cascade sizes" {
  period = Period { start: 0.0, end: 14.0 }
  events = simulate_events(Model(["a"], [1.0], [[1.4]], [1.0]), period, 1).events
  analysis = analyze(events, period)
  expect branching_ratio(analysis.model) > 1.0 and analysis.cascade_sizes is none
  expect analysis.forest.trees.sum(members => members.size) == events.size
}

test "events that come by themselves are called background" {
  period = Period { start: 0.0, end: 1500.0 }
  events = simulate_events(Model(["a"], [1.0], [[0.0]], [1.0]), period, each(1..=3)).events
  analysis = analyze(events, period)
  expect analysis.forest.trees.size > events.size * 99 / 100 and analysis.check.passes()
}

test "events that come like clockwork fail the check" {
  events = events_at(List.filled_by(100, tick => F64(tick)))
  expect not analyze(events, Period { start: 0.0, end: 100.0 }).check.passes()
}

test "a record with an outage in it fails the check" {
  period = Period { start: 0.0, end: 5000.0 }
  events = simulate_events(Model(["a"], [1.0], [[0.3]], [0.5]), period, 1).events
  expect analyze(events, period).check.passes()

  from = each(0.0, 2500.0)
  recorded = events.filter(event => not (from <= event.time <= from + 50.0))
  expect not analyze(recorded, period).check.passes()
}
