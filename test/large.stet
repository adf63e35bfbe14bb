// Analyzes a large record of five kinds, and compares the answers with the process that made it.

import hawkes { Model, Period }
import ../tests/simulation { simulate_events }

const kind_count = 5

// Each kind triggers itself and the next one, so every cascade has 1 / (1 - 0.6) events on average.
fn ring() -> Model {
  strengths = List.filled_by(kind_count, source => List.filled_by(kind_count, target => {
    if target == source or target == (source + 1) % kind_count { 0.3 } else { 0.0 }
  }))

  kinds = List.filled_by(kind_count, kind => "kind {kind}")
  Model(kinds, List.filled(kind_count, 0.1), strengths, List.filled(kind_count, 0.3))
}

fn insist(holds: Bool, rule: Str) {
  if not holds { panic("it should be that {rule}") }
}

fn main() {
  truth = ring()
  period = Period { start: 0.0, end: 200_000.0 }
  events = simulate_events(truth, period, 1).events
  analysis = hawkes.analyze(events, period)

  insist(events.size > 240_000, "the record is large")
  insist(analysis.check.passes(), "the check passes")
  insist(analysis.model.fade_times[0].is_near(0.3, 0.005), "the fade time is found")
  for source, row in analysis.model.strengths {
    for target, strength in row {
      insist(strength.is_near(truth.strengths[source][target], 0.01), "each strength is found")
    }
  }

  sizes = analysis.cascade_sizes else panic("this process settles")
  insist(sizes.all(size => size.is_near(2.5, 0.08)), "the cascade sizes are found")
  insist(analysis.forest.trees.sum(members => members.size) == events.size, "no event is lost")
}
