// Counts the check's verdicts on models that are right or wrong about a kind's own bursts.

import hawkes { Calendar, Event, Model, Period, check_fit, fit }
import ../tests/helpers/inputs { untriggered }
import ../tests/helpers/scripts { failures_of, insist }
import ../tests/helpers/simulation { simulate_events }

const period = Period { start: 0.0, end: 2000.0 }

fn two_paces() -> Model {
  Model(["a", "b"], [1.0, 0.5], [[0.02, 0.0], [0.0, 0.7]], [0.000_01, 0.3])
}

fn record_of(truth: Model, seed: Int) -> List<Event> { simulate_events(truth, period, seed).events }

fn failures(model: Model, truth: Model, record_count: Int) -> Int {
  failures_of(model, period, Calendar {}, record_count, seed => record_of(truth, seed))
}

fn true_models() {
  truth = untriggered([1.0])
  insist(failures(truth, truth, 1000), 0, 80, "records of 1,000 that fail a steady truth")
  insist(failures(two_paces(), two_paces(), 1000), 0, 80, "records of 1,000 that fail a bursty one")

  rounded = failures_of(truth, period, Calendar {}, 1000, seed => {
    record_of(truth, seed).map(event => Event { ..event, time: 0.01 * (event.time / 0.01).floor() })
  })

  insist(rounded, 0, 120, "rounded records of 1,000 that fail a steady truth")
}

fn false_bursts() {
  prompt = Model(["a"], [1.0], [[0.02]], [0.000_01])
  insist(
    failures(prompt, untriggered([1.0]), 100),
    95,
    100,
    "records of 100 that show a false burst",
  )
}

fn fitted_paces() {
  var common_failures = 0, per_kind_passes = 0
  for seed in 0..100 {
    events = record_of(two_paces(), seed)
    common = check_fit(fit(events, period), events, period)
    blames_a = common.by_kind[0].p_value < common.by_kind[1].p_value
    common_failures += Int(not common.passes() and blames_a)
    per_kind_passes += Int(check_fit(fit(events, period, :per_kind), events, period).passes())
  }

  insist(common_failures, 95, 100, "common fits of 100 that fail for the prompt kind")
  insist(per_kind_passes, 90, 100, "per-kind fits of 100 that pass")
}

fn main() {
  true_models()
  false_bursts()
  fitted_paces()
}
