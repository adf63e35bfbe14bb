// Makes events whose true parents are known. It grows each family from its root, and never works
// out a rate, so it shares nothing with the way that the package reads a model.

import hawkes { Event, Model, Period }
import random { Rng }

pub data Sample { events: List<Event>, parents: List<Size?> }

// The events come a generation at a time, and not in order of time.
pub fn simulate_events(model: Model, period: Period, seed: Int) -> Sample {
  var rng = random.new(seed), sample = Sample { events: [], parents: [] }, kinds = List<Size>()
  for kind, rate in model.background_rates {
    for _ in 0..poisson(edit rng, rate * period.length()) {
      time = period.start + rng.float() * period.length()
      sample.events.push(Event { time, kind: model.kinds[kind] })
      sample.parents.push(none)
      kinds.push(kind)
    }
  }

  var parent = 0
  while parent < kinds.size {
    for kind, strength in model.strengths[kinds[parent]] {
      for _ in 0..poisson(edit rng, strength) {
        time = sample.events[parent].time + exponential(edit rng) * model.fade_times[kind]
        if time > period.end { continue }
        sample.events.push(Event { time, kind: model.kinds[kind] })
        sample.parents.push(parent)
        kinds.push(kind)
      }
    }

    parent += 1
  }

  sample
}

fn exponential(edit rng: Rng) -> F64 { -(1.0 - rng.float()).ln() }

fn poisson(edit rng: Rng, mean: F64) -> Int {
  var count = 0, total = exponential(edit rng)
  while total < mean {
    count += 1
    total += exponential(edit rng)
  }

  count
}
