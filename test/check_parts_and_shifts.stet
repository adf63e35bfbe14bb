// Counts the check's verdicts on models that are right or wrong about a rate for part of the time.

import hawkes { Calendar, Change, Model, Period }
import ../tests/helpers/inputs { shifts_from, until, untriggered }
import ../tests/helpers/scripts { failures_against, failures_of, insist_on_count }
import ../tests/helpers/simulation { simulate_events }

const period = Period { start: 0.0, end: 2000.0 }

fn busy_middle() {
  truth = Model.with_shifts(["a"], ["busy", "calm"], [[1.5, 0.875]], [[0.0]], [1.0])
  changes = shifts_from([(0.0, "calm"), (800.0, "busy"), (1200.0, "calm")]).changes
  failures = failures_of(untriggered([1.0]), period, Calendar {}, 100, seed => {
    simulate_events(truth, period, seed, changes).events
  })

  insist_on_count(failures, 95, 100, "records of 100 with a busy middle that fail a steady model")
}

// Day and night take turns every 10.
fn night_failures(night_rate: F64, true_rate: F64, record_count: Int) -> Int {
  shifts: List<Text> = ["day", "night"]
  changes = List.filled_by(200, at => Change { time: F64(10 * at), shift: shifts[at % 2] })
  model = Model.with_shifts(["a"], shifts, [[2.0, night_rate]], [[0.0]], [1.0])
  truth = Model.with_shifts(["a"], shifts, [[2.0, true_rate]], [[0.0]], [1.0])
  failures_against(truth, model, period, record_count, Calendar { changes })
}

fn quiet_nights() {
  right = night_failures(0.06, 0.06, 1000)
  insist_on_count(right, 0, 80, "records of 1,000 that fail the true nights")

  busier = night_failures(0.0001, 0.06, 100)
  insist_on_count(busier, 95, 100, "records of 100 that show busier nights")

  empty = night_failures(0.03, 0.0, 100)
  insist_on_count(empty, 95, 100, "records of 100 that show empty nights")
}

fn daily_shifts() {
  shifts = List.filled_by(365, day => "day {day}")
  changes = List.filled_by(365, day => Change { time: F64(day), shift: shifts[day] })
  truth = Model.with_shifts(["a"], shifts, [List.filled(365, 3.0)], [[0.0]], [1.0])
  failures = failures_against(truth, truth, until(365.0), 1000, Calendar { changes })
  insist_on_count(failures, 0, 80, "records of 1,000 that fail a truth with 365 shifts")
}

fn main() {
  busy_middle()
  daily_shifts()
  quiet_nights()
}
