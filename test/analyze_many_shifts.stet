// Times the analysis of records with very many shifts.

import hawkes { Analysis, Calendar, Change, Event, Model, Period, analyze, log_likelihood }
import random
import ../tests/helpers/inputs { golden }
import ../tests/helpers/scripts { insist }
import ../tests/helpers/simulation { simulate_events }

fn daily(day_count: Int) -> Calendar {
  Calendar {
    changes: List.filled_by(day_count, day => Change { time: F64(day), shift: "day {day}" }),
  }
}

fn analyze_in_time(events: [Event], period: Period, calendar: Calendar) -> Analysis {
  start = Clock.monotonic()
  analysis = analyze(events, period, :common, calendar)
  elapsed = Clock.monotonic() - start
  Console.print("{events.size} events in {calendar.changes.size} shifts: {elapsed}")
  insist(elapsed < 15s, "the analysis takes under 15 seconds")
  analysis
}

fn an_alarm_for_every_fault() {
  var events = List<Event>()
  for nth in 0..2000 {
    time = 1000.0 * (F64(nth * nth) * golden % 1.0)
    events.push(Event { time, kind: "fault" })
    events.push(Event { time: time + 0.002 * F64(1 + nth % 10), kind: "alarm" })
  }

  (period, calendar) = (Period { start: 0.0, end: 1001.0 }, daily(1000))
  found = analyze_in_time(events, period, calendar)
  insist(found.model.strengths[1][0].is_near(1.0, 0.0005), "a fault triggers one alarm")
  insist(found.model.fade_times[0].is_near(0.0111, 0.000_05), "the fade time is found")

  score = log_likelihood(found.model, events, period, [], calendar)
  insist(score.is_near(5287.73, 0.005), "the fit is the likeliest")

  sizes = found.cascade_sizes else panic("this process settles")
  insist(sizes[0].is_near(1.0, 0.0005) and sizes[1].is_near(2.0, 0.0005), "the sizes are found")
}

// Each kind follows the one before it, and has no background, a little or plenty.
fn drawn_chain(seed: Int) {
  var rng = random.new(seed)
  (count, day_count) = (2 + rng.below(4), 1000 + rng.below(4000))
  truth = Model(
    List.filled_by(count, kind => "kind {kind}"),
    List.filled_by(count, kind => if kind == 0 { 2.0 } else { [0.0, 0.05, 1.0][rng.below(3)] }),
    List.filled_by(count, source => {
      List.filled_by(count, target => if target == source + 1 { 0.8 } else { 0.0 })
    }),
    List.filled(count, 0.01),
  )

  period = Period { start: 0.0, end: F64(day_count) }
  events = simulate_events(truth, period, seed).events
  found = analyze_in_time(events, period, daily(day_count))
  for source in 0..count - 1 {
    insist(found.model.strengths[source][source + 1].is_near(0.8, 0.1), "each link is found")
  }
}

fn main() {
  an_alarm_for_every_fault()
  for seed in 0..4 { drawn_chain(seed) }
}
