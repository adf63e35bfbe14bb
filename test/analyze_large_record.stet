// Analyzes a large record of five kinds, and compares the answers with the process that made it.

import hawkes { Analysis, Link, Model, Period }
import ../tests/helpers/scripts { insist }
import ../tests/helpers/simulation { Sample, simulate_events }

const kind_count = 5

// Each kind triggers itself and the next one, so every cascade has 1 / (1 - 0.6) events on average.
fn ring() -> Model {
  strengths = List.filled_by(kind_count, source => List.filled_by(kind_count, target => {
    if target == source or target == (source + 1) % kind_count { 0.3 } else { 0.0 }
  }))

  kinds = List.filled_by(kind_count, kind => "kind {kind}")
  Model(kinds, List.filled(kind_count, 0.1), strengths, List.filled(kind_count, 0.3))
}

// Gives every follow-on its true parent, and compares the trees with those of an unlinked analysis.
fn name_every_parent(sample: Sample, guessed: Analysis) {
  var links = List<Link>()
  for event, source in sample.parents {
    if source is some(parent) { links.push(Link { event, parent }) }
  }

  insist(links.size > 140_000, "there are many links")
  forest = hawkes.family_trees(guessed.model, sample.events, links: links + links.reversed())
  for event, cause in forest.causes {
    if sample.parents[event] is some(parent) {
      insist(cause.parent == parent and cause.probability == 1.0, "a known parent is certain")
      insist(forest.tree_of[event] == forest.tree_of[parent], "an event is in its parent's tree")
    } else {
      insist(cause == guessed.forest.causes[event], "the other causes are kept")
    }
  }
}

fn main() {
  truth = ring()
  period = Period { start: 0.0, end: 200_000.0 }
  sample = simulate_events(truth, period, 1)
  events = sample.events
  analysis = hawkes.analyze(events, period)

  insist(events.size > 240_000, "the record is large")
  insist(analysis.check.passes(), "the check passes")
  insist(analysis.model.fade_times[0].is_near(0.3, 0.005), "the fade time is found")
  for source, row in analysis.model.strengths {
    for target, strength in row {
      insist(strength.is_near(truth.strengths[source][target], 0.01), "each strength is found")
    }
  }

  sizes = analysis.cascade_sizes else panic("this process settles")
  insist(sizes.all(size => size.is_near(2.5, 0.08)), "the cascade sizes are found")
  insist(analysis.forest.trees.sum(members => members.size) == events.size, "no event is lost")

  name_every_parent(sample, analysis)
}
