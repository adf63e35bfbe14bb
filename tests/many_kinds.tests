// Compares the package with the slow version on more kinds than a generated Case has.

import hawkes
import ./helpers/crowd { Crowd, crowd_period }
import ./helpers/plain { is_at_top }

test "many kinds' likelihood and causes agree with a sum over every pair" (crowd: Crowd) {
  (model, events) = (crowd.model(), crowd.events())
  score = hawkes.log_likelihood(model, events, crowd_period)
  expect score.is_near(plain.log_likelihood(model, events, crowd_period), 1e-9)

  for index, cause in hawkes.likely_causes(model, events) {
    (time, kind) = (events[index].time, plain.kind_of(model, events[index]))
    var largest = model.background_rates[kind]
    for source in events {
      largest = max(largest, plain.boost(model, source, kind, time))
    }

    expect cause.probability.is_near(largest / plain.rate(model, events, kind, time), 1e-12)
  }
}

test "no rate or strength of many kinds can be changed for the better" (crowd: Crowd) {
  events = crowd.events()
  model = hawkes.fit(events, crowd_period, each(:common, :per_kind, :fixed(0.3)))
  expect model.kinds == Set.of(events.map(event => event.kind)).keys().sorted()

  for target, name in model.kinds {
    fade_time = model.fade_times[target]
    var background_gain = 0.0, gains = List.filled(model.kinds.size, 0.0), costs = copy gains
    for event in events {
      costs[plain.kind_of(model, event)] += 1.0
        - ((event.time - crowd_period.end) / fade_time).exp()
      if event.kind != name { continue }

      rate = plain.rate(model, events, target, event.time)
      background_gain += 1.0 / rate
      for source in events.filter(other => other.time < event.time) {
        faded = ((source.time - event.time) / fade_time).exp()
        gains[plain.kind_of(model, source)] += faded / fade_time / rate
      }
    }

    expect is_at_top(model.background_rates[target], background_gain, crowd_period.length())
    for source, gain in gains {
      expect is_at_top(model.strengths[source][target], gain, costs[source])
    }
  }
}
