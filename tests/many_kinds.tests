// Compares the package with the slow version on more kinds than a generated Case has.

import hawkes { Event, Model, Period }
import random
import ./helpers/plain { is_at_top }

const period = Period { start: -5.0, end: 15.0 }

data Crowd { count: Int where 4 <= it <= 20, seed: u32 }

fn Crowd.model(self) -> Model {
  var rng = random.new(@seed)
  Model(
    List.filled_by(@count, kind => "kind {kind}"),
    List.filled_by(@count, _ => 0.05 + 0.1 * rng.float()),
    List.filled_by(
      @count,
      _ => List.filled_by(@count, _ => 3.0 * rng.float().powi(4) / F64(@count)),
    ),
    List.filled_by(@count, _ => 0.1 + rng.float()),
  )
}

// These come in bursts. They aren't simulated, since the model may grow without limit.
fn Crowd.events(self) -> List<Event> {
  var rng = random.new(Int(@seed) + 1), events = List<Event>()
  for _ in 0..@count {
    start = period.start + (period.length() - 1.0) * rng.float()
    for _ in 0..rng.between(1, 7) {
      events.push(Event { time: start + rng.float(), kind: "kind {rng.below(@count)}" })
    }
  }

  events
}

test "many kinds' likelihood and causes agree with a sum over every pair" (crowd: Crowd) {
  (model, events) = (crowd.model(), crowd.events())
  score = hawkes.log_likelihood(model, events, period)
  expect score.is_near(plain.log_likelihood(model, events, period), 1e-9)

  for index, cause in hawkes.likely_causes(model, events) {
    (time, kind) = (events[index].time, plain.kind_of(model, events[index]))
    var largest = model.background_rates[kind]
    for source in events {
      largest = max(largest, plain.boost(model, source, kind, time))
    }

    expect cause.probability.is_near(largest / plain.rate(model, events, kind, time), 1e-12)
  }
}

test "many kinds' rescaled times agree with a sum over every pair" (crowd: Crowd) {
  (model, events) = (crowd.model(), crowd.events())
  by_kind = hawkes.check_fit(model, events, period).by_kind
  expect by_kind.map(found => found.kind) == model.kinds

  for kind, found in by_kind {
    expect found.gaps.size == events.count(event => event.kind == found.kind)

    var clock = found.final_silence
    for gap in found.gaps { clock += gap }
    expect clock.is_near(plain.expected_count(model, events, kind, period.start, period.end), 1e-9)
  }
}

test "no rate or strength of many kinds can be changed for the better" (crowd: Crowd) {
  events = crowd.events()
  model = hawkes.fit(events, period, each(:common, :per_kind, :fixed(0.3)))
  expect model.kinds == Set.of(events.map(event => event.kind)).keys().sorted()

  for target, name in model.kinds {
    fade_time = model.fade_times[target]
    var background_gain = 0.0, gains = List.filled(model.kinds.size, 0.0), costs = copy gains
    for event in events {
      costs[plain.kind_of(model, event)] += 1.0 - ((event.time - period.end) / fade_time).exp()
      if event.kind != name { continue }

      rate = plain.rate(model, events, target, event.time)
      background_gain += 1.0 / rate
      for source in events.filter(other => other.time < event.time) {
        faded = ((source.time - event.time) / fade_time).exp()
        gains[plain.kind_of(model, source)] += faded / fade_time / rate
      }
    }

    expect is_at_top(model.background_rates[target], background_gain, period.length())
    for source, gain in gains {
      expect is_at_top(model.strengths[source][target], gain, costs[source])
    }
  }
}
