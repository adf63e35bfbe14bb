// Tests each event's likeliest source, and its probabilities.

import hawkes { Event, Model, likely_causes }
import ../helpers/crowd { Crowd }
import ../helpers/inputs { down, events_at, faults_and_alarms, until }
import ../helpers/plain { Case }
import ../helpers/plain_calendar { Plan, recorded }
import ../helpers/simulation { simulate_events }

fn parents(model: Model, events: [Event]) -> List<Size?> {
  likely_causes(model, events).map(cause => cause.parent)
}

test "a close follower has a parent, and a distant one is background" {
  model = Model(["a"], [0.1], [[0.5]], [1.0])
  expect parents(model, events_at([20.0, 1.5, 1.0])) == [none, 2, none]
  expect parents(model, []) == []
}

test "events at the same instant never trigger each other" {
  model = Model(["a"], [0.001], [[0.9]], [1.0])
  expect parents(model, events_at([0.0, -0.0, 0.0, 0.5, 0.5])) == [none, none, none, 2, 2]
}

test "a strong older event beats a weak recent one" {
  model = Model(["a", "b"], [0.01, 0.01], [[0.0, 2.0], [0.0, 0.1]], [1.0, 1.0])
  expect parents(model, events_at([0.0]) + events_at([0.9, 1.0], "b")) == [none, 0, 0]
}

test "the background competes with each earlier event singly" {
  model = Model(["a"], [1.0], [[0.9]], [1.0])
  cause = likely_causes(model, events_at([0.0, 0.0, 0.0, 0.01]))[3]
  expect cause.is_background() and cause.probability < 0.3
}

test "the background wins a tie" {
  // So little time passes that the boost is still exactly 0.5.
  events = events_at([0.0, 1e-20])
  expect parents(Model(["a"], [0.5], [[0.5]], [1.0]), events) == [none, none]
  expect parents(Model(["a"], [0.499], [[0.5]], [1.0]), events) == [none, 0]
}

test "of two equally likely parents, the one whose kind is first in the model wins" {
  (first, second) = each(("a", "b"), ("b", "a"))
  row: List<F64> = [0.0, 0.0, 0.5]
  model = Model([first, second, "c"], [0.01, 0.01, 0.01], [row, row, row], [1.0, 1.0, 1.0])
  (winner, loser) = (events_at([0.0], first), events_at([0.0], second))
  expect parents(model, winner + loser + events_at([1.0], "c")) == [none, none, 0]
  expect parents(model, loser + winner + events_at([1.0], "c")) == [none, none, 1]
}

test "of one kind's events at the same instant, the last in the list wins" {
  events = events_at(List.filled_by(300, index => F64(index % 3)))
  for index, parent in parents(Model(["a"], [0.01], [[0.5]], [1.0]), events) {
    expect parent == [none, 297, 298][index % 3]
  }
}

test "an event that nothing explains is background" {
  [first, second] = likely_causes(Model(["a"], [0.0], [[0.5]], [1.0]), events_at([0.0, 1.0])) else {
    panic("each event has a cause")
  }

  expect first.is_background() and first.probability == 1.0 and first.background_probability == 1.0
  expect second.parent == 0 and second.probability == 1.0 and second.background_probability == 0.0
}

test "with no background, an event has a parent however long ago that was" {
  model = Model(["a", "b"], [1.0, 0.0], [[0.0, 0.5], [0.0, 0.0]], [1.0, 1.0])
  events = events_at([0.0, F64(3).ln()]) + events_at([each(10.0, 740.0, 800.0, 1e5)], "b")
  cause = likely_causes(model, events)[2]
  expect cause.parent == 1
  expect cause.probability.is_near(0.75, 1e-9) and cause.background_probability == 0.0
}

test "no source is likelier than the one that's named" (case: Case) {
  model = case.model()
  events = case.events()
  for index, cause in likely_causes(model, events) {
    time = events[index].time
    kind = plain.kind_of(model, events[index])
    rate = plain.rate(model, events, kind, time)
    background = model.background_rates[kind] / rate
    chances = events.map(source => plain.boost(model, source, kind, time) / rate)

    named = if cause.parent is some(parent) { chances[parent] } else { background }
    expect cause.probability.is_near(named, 1e-12)
    expect cause.background_probability.is_near(background, 1e-12)
    expect background <= named + 1e-12 and chances.all(chance => chance <= named + 1e-12)
  }
}

test "no source is likelier than the one that's named, in any shift" (case: Case, plan: Plan) {
  (model, calendar) = (plan.model(case), plan.calendar())
  events = recorded(calendar, case.events())
  for index, cause in likely_causes(model, events, calendar) {
    (time, kind) = (events[index].time, plain.kind_of(model, events[index]))
    rate = plain_calendar.rate(model, events, calendar, kind, time)
    background = plain_calendar.background(model, calendar, kind, time) / rate
    chances = events.map(source => plain.boost(model, source, kind, time) / rate)

    named = if cause.parent is some(parent) { chances[parent] } else { background }
    expect cause.probability.is_near(named, 1e-12)
    expect cause.background_probability.is_near(background, 1e-12)
    expect background <= named + 1e-12 and chances.all(chance => chance <= named + 1e-12)
  }
}

test "a parent may lie before an outage" {
  model = Model(["a"], [0.01], [[0.5]], [1.0])
  expect hawkes.family_trees(model, events_at([12.0, 9.0]), down([(10.0, 12.0)])).trees == [[1, 0]]
}

test "proposed parents are right as often as their probabilities say" {
  sample = simulate_events(faults_and_alarms(), until(20_000.0), 2)
  var right = 0.0, promised = 0.0
  for event, cause in hawkes.likely_causes(faults_and_alarms(), sample.events) {
    if cause.parent == sample.parents[event] { right += 1.0 }
    promised += cause.probability
  }

  expect right.is_near(promised, 0.02 * promised) and right > 0.6 * F64(sample.events.size)
}

test "many kinds' causes agree with a sum over every pair" (crowd: Crowd) {
  (model, events) = (crowd.model(), crowd.events())
  for index, cause in hawkes.likely_causes(model, events) {
    (time, kind) = (events[index].time, plain.kind_of(model, events[index]))
    var largest = model.background_rates[kind]
    for source in events {
      largest = max(largest, plain.boost(model, source, kind, time))
    }

    expect cause.probability.is_near(largest / plain.rate(model, events, kind, time), 1e-12)
  }
}
