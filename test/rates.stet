// Counts the check's verdicts on models that are right or wrong about a rate for part of the time.

import hawkes { Calendar, Change, Model, Period }
import ../tests/counting { failures_of, insist }
import ../tests/simulation { simulate_events }

const period = Period { start: 0.0, end: 2000.0 }

fn busy_middle() {
  truth = Model.with_shifts(["a"], ["busy", "calm"], [[1.5, 0.875]], [[0.0]], [1.0])
  changes = [(0.0, "calm"), (800.0, "busy"), (1200.0, "calm")].map(((time, shift)) => Change {
    time,
    shift,
  })

  failures = failures_of(Model(["a"], [1.0], [[0.0]], [1.0]), period, Calendar {}, 100, seed => {
    simulate_events(truth, period, seed, changes).events
  })

  insist(failures, 95, 100, "records of 100 with a busy middle that fail a steady model")
}

fn main() { busy_middle() }
