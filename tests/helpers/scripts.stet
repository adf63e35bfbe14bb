// Helps the scripts in test/ to count verdicts on many simulated records.

import hawkes { Calendar, Event, Model, Period, check_fit }

pub fn insist(count: Int, low: Int, high: Int, what: Str) {
  Console.print("{what}: {count}")
  if not (low <= count <= high) { panic("that count is out of its range") }
}

// How many records fail a model. Each is made from its own seed.
pub fn failures_of(
  model: Model,
  period: Period,
  calendar: Calendar,
  record_count: Int,
  record: fn(Int) -> List<Event>,
) -> Int {
  var count = 0
  for seed in 0..record_count {
    count += Int(not check_fit(model, record(seed), period, [], calendar).passes())
  }

  count
}
