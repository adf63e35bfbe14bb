// Makes events whose true parents are known. It grows each family from its root, and never works
// out a rate, so it shares nothing with the way that the package reads a model.

import hawkes { Change, Event, Model, Period }
import random { Rng }

pub data Sample { events: List<Event>, parents: List<Size?> }

// The events come a generation at a time, and not in order of time. A model with shifts needs some
// changes, which have to be in order, from the period's start to before its end.
pub fn simulate_events(model: Model, period: Period, seed: Int, changes: [Change] = []) -> Sample {
  var rng = random.new(seed), sample = Sample { events: [], parents: [] }, kinds = List<Size>()
  for kind, name in model.kinds {
    for (stretch, rate) in backgrounds(model, kind, period, changes) {
      for _ in 0..poisson(edit rng, rate * stretch.length()) {
        sample.events.push(Event {
          time: stretch.start + rng.float() * stretch.length(),
          kind: name,
        })

        sample.parents.push(none)
        kinds.push(kind)
      }
    }
  }

  var parent = 0
  while parent < kinds.size {
    for kind, strength in model.strengths[kinds[parent]] {
      for _ in 0..poisson(edit rng, strength) {
        time = sample.events[parent].time + exponential(edit rng) * model.fade_times[kind]
        if time > period.end { continue }
        sample.events.push(Event { time, kind: model.kinds[kind] })
        sample.parents.push(parent)
        kinds.push(kind)
      }
    }

    parent += 1
  }

  sample
}

// Each stretch between two changes, with a kind's background rate in it.
fn backgrounds(model: Model, kind: Size, period: Period, changes: [Change]) -> List<(Period, F64)> {
  if model.shifts.is_empty() { return [(period, model.background_rates[kind])] }

  List.filled_by(changes.size, at => {
    stretch = Period { start: changes[at].time, end: changes.get(at + 1)?.time else period.end }
    shift = model.shifts.find(changes[at].shift) else panic("the model has every shift")
    (stretch, model.shift_rates[kind][shift])
  })
}

fn exponential(edit rng: Rng) -> F64 { -(1.0 - rng.float()).ln() }

fn poisson(edit rng: Rng, mean: F64) -> Int {
  var count = 0, total = exponential(edit rng)
  while total < mean {
    count += 1
    total += exponential(edit rng)
  }

  count
}
