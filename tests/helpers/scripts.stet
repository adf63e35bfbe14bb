// Helps the scripts in test/, which have no `expect`, to state results and count verdicts.

import hawkes { Calendar, Event, Model, Period, check_fit, fit }
import ./simulation { simulate_events }

pub fn insist(holds: Bool, rule: Str) {
  if not holds { panic("it should be that {rule}") }
}

pub fn insist_on_count(count: Int, low: Int, high: Int, what: Str) {
  Console.print("{what}: {count}")
  insist(low <= count <= high, "that count is from {low} to {high}")
}

// How many records fail a model. Each is made from its own seed.
pub fn failures_of(
  model: Model,
  period: Period,
  calendar: Calendar,
  record_count: Int,
  record: fn(Int) -> List<Event>,
) -> Int {
  var count = 0
  for seed in 0..record_count {
    count += Int(not check_fit(model, record(seed), period, [], calendar).passes())
  }

  count
}

// The same for records that are simulated from a truth, with the calendar's changes.
pub fn failures_against(
  truth: Model,
  model: Model,
  period: Period,
  record_count: Int,
  calendar: Calendar = Calendar {},
) -> Int {
  failures_of(model, period, calendar, record_count, seed => {
    simulate_events(truth, period, seed, calendar.changes).events
  })
}

// The truth's first kind follows far more promptly than its second, so one fade time can't suit
// both.
pub fn insist_on_per_kind_fading(truth: Model, period: Period) {
  var common_failures = 0, per_kind_passes = 0
  for seed in 0..100 {
    events = simulate_events(truth, period, seed).events
    common = check_fit(fit(events, period), events, period)
    blames_first = common.by_kind[0].p_value < common.by_kind[1].p_value
    common_failures += Int(not common.passes() and blames_first)
    per_kind_passes += Int(check_fit(fit(events, period, :per_kind), events, period).passes())
  }

  insist_on_count(common_failures, 95, 100, "common fits of 100 that fail for the prompt kind")
  insist_on_count(per_kind_passes, 90, 100, "per-kind fits of 100 that pass")
}
