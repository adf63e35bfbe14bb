// Counts how often the check passes right and wrong models, on many simulated records.

import hawkes { Calendar, Event, Model, check_fit, fit }
import ../tests/helpers/inputs { until }
import ../tests/helpers/scripts { failures_of, insist }
import ../tests/helpers/simulation { simulate_events }

const kinds: List<Text> = ["alarm", "fault"]

fn rare_prompt_alarms() {
  truth = Model(kinds, [0.001, 0.2], [[0.0, 0.0], [0.01, 0.8]], [0.01, 3.0])
  period = until(10_000.0)
  var common_failures = 0, per_kind_passes = 0
  for seed in 0..100 {
    events = simulate_events(truth, period, seed).events
    common = check_fit(fit(events, period), events, period)
    blames_alarms = common.by_kind[0].p_value < common.by_kind[1].p_value
    common_failures += Int(not common.passes() and blames_alarms)
    per_kind_passes += Int(check_fit(fit(events, period, :per_kind), events, period).passes())
  }

  insist(common_failures, 95, 100, "common fits of 100 that fail for their alarms")
  insist(per_kind_passes, 90, 100, "per-kind fits of 100 that pass")
}

fn failures(model: Model, truth: Model, record_count: Int) -> Int {
  period = until(3000.0)
  failures_of(model, period, Calendar {}, record_count, seed => {
    simulate_events(truth, period, seed).events
  })
}

fn linked_or_not() {
  linked = Model(kinds, [0.001, 1.0], [[0.0, 0.0], [0.03, 0.0]], [0.01, 0.01])
  unlinked = Model(kinds, [0.031, 1.0], [[0.0, 0.0], [0.0, 0.0]], [0.01, 0.01])
  insist(failures(unlinked, linked, 100), 95, 100, "records of 100 that show a missing link")
  insist(failures(linked, unlinked, 100), 95, 100, "records of 100 that show a false link")
  insist(failures(linked, linked, 1000), 0, 80, "records of 1,000 that fail a true link")
  insist(failures(unlinked, unlinked, 1000), 0, 80, "records of 1,000 that fail a true lack of one")
}

fn times_to_the_minute() {
  truth = Model(kinds, [0.05, 0.05], [[0.0, 0.0], [0.7, 0.2]], [0.5, 0.5])
  period = until(4320.0)
  var passes = 0
  for seed in 0..100 {
    events = simulate_events(truth, period, seed).events
      .map(event => Event { ..event, time: (60.0 * event.time).floor() / 60.0 })
    passes += Int(check_fit(fit(events, period), events, period).passes())
  }

  insist(passes, 90, 100, "fits of 100 to rounded times that pass")
}

fn main() {
  times_to_the_minute()
  linked_or_not()
  rare_prompt_alarms()
}
