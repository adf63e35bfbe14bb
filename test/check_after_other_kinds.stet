// Counts the check's verdicts on models that are right or wrong about the links between kinds.

import hawkes { Event, Model, check_fit, fit }
import ../tests/helpers/inputs { until }
import ../tests/helpers/scripts { failures_against, insist_on_count, insist_on_per_kind_fading }
import ../tests/helpers/simulation { simulate_events }

const kinds: List<Text> = ["alarm", "fault"]

fn rare_prompt_alarms() {
  truth = Model(kinds, [0.001, 0.2], [[0.0, 0.0], [0.01, 0.8]], [0.01, 3.0])
  insist_on_per_kind_fading(truth, until(10_000.0))
}

fn linked_or_not() {
  linked = Model(kinds, [0.001, 1.0], [[0.0, 0.0], [0.03, 0.0]], [0.01, 0.01])
  unlinked = Model(kinds, [0.031, 1.0], [[0.0, 0.0], [0.0, 0.0]], [0.01, 0.01])
  period = until(3000.0)

  missing = failures_against(linked, unlinked, period, 100)
  insist_on_count(missing, 95, 100, "records of 100 that show a missing link")

  invented = failures_against(unlinked, linked, period, 100)
  insist_on_count(invented, 95, 100, "records of 100 that show a false link")

  true_link = failures_against(linked, linked, period, 1000)
  insist_on_count(true_link, 0, 80, "records of 1,000 that fail a true link")

  true_lack = failures_against(unlinked, unlinked, period, 1000)
  insist_on_count(true_lack, 0, 80, "records of 1,000 that fail a true lack of one")
}

fn times_to_the_minute() {
  truth = Model(kinds, [0.05, 0.05], [[0.0, 0.0], [0.7, 0.2]], [0.5, 0.5])
  period = until(4320.0)
  var passes = 0
  for seed in 0..100 {
    events = simulate_events(truth, period, seed).events
      .map(event => Event { ..event, time: (60.0 * event.time).floor() / 60.0 })
    passes += Int(check_fit(fit(events, period), events, period).passes())
  }

  insist_on_count(passes, 90, 100, "fits of 100 to rounded times that pass")
}

fn main() {
  times_to_the_minute()
  linked_or_not()
  rare_prompt_alarms()
}
