// Counts the check's verdicts on models that are right or wrong about a kind's own bursts.

import hawkes { Calendar, Event, Model, Period }
import ../tests/helpers/inputs { untriggered }
import ../tests/helpers/scripts {
  failures_against, failures_of, insist_on_count, insist_on_per_kind_fading,
}
import ../tests/helpers/simulation { simulate_events }

const period = Period { start: 0.0, end: 2000.0 }

fn two_paces() -> Model {
  Model(["a", "b"], [1.0, 0.5], [[0.02, 0.0], [0.0, 0.7]], [0.000_01, 0.3])
}

fn true_models() {
  truth = untriggered([1.0])
  steady = failures_against(truth, truth, period, 1000)
  insist_on_count(steady, 0, 80, "records of 1,000 that fail a steady truth")

  bursty = failures_against(two_paces(), two_paces(), period, 1000)
  insist_on_count(bursty, 0, 80, "records of 1,000 that fail a bursty one")

  rounded = failures_of(truth, period, Calendar {}, 1000, seed => {
    simulate_events(truth, period, seed).events
      .map(event => Event { ..event, time: 0.01 * (event.time / 0.01).floor() })
  })

  insist_on_count(rounded, 0, 120, "rounded records of 1,000 that fail a steady truth")
}

fn false_bursts() {
  prompt = Model(["a"], [1.0], [[0.02]], [0.000_01])
  failures = failures_against(untriggered([1.0]), prompt, period, 100)
  insist_on_count(failures, 95, 100, "records of 100 that show a false burst")
}

fn main() {
  true_models()
  false_bursts()
  insist_on_per_kind_fading(two_paces(), period)
}
