// Compares what the package says of a known model with what happens when that model is run.

import hawkes { Model, Period }
import ./helpers/simulation { simulate_events }

const period = Period { start: 0.0, end: 20_000.0 }

fn faults_and_alarms() -> Model {
  Model(["alarm", "fault"], [0.05, 0.1], [[0.2, 0.05], [0.9, 0.4]], [0.3, 1.0])
}

test "cascades are as large as expected" {
  sample = simulate_events(faults_and_alarms(), Period { start: 0.0, end: 200_000.0 }, 1)
  var roots = [0.0, 0.0], members = [0.0, 0.0], root_kinds = List<Size>()
  for event, parent in sample.parents {
    kind = if parent is some(earlier) {
      root_kinds[earlier]
    } else {
      Int(sample.events[event].kind == "fault")
    }

    root_kinds.push(kind)
    members[kind] += 1.0
    if parent is none { roots[kind] += 1.0 }
  }

  sizes = hawkes.cascade_sizes(faults_and_alarms()) else panic("this process settles")
  for kind, size in sizes {
    expect (members[kind] / roots[kind]).is_near(size, 0.04 * size)
  }
}

test "proposed parents are right as often as their probabilities say" {
  sample = simulate_events(faults_and_alarms(), period, 2)
  var right = 0.0, promised = 0.0
  for event, cause in hawkes.likely_causes(faults_and_alarms(), sample.events) {
    if cause.parent == sample.parents[event] { right += 1.0 }
    promised += cause.probability
  }

  expect right.is_near(promised, 0.02 * promised) and right > 0.6 * F64(sample.events.size)
}
