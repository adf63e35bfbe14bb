// Tests what a calendar means to every call, and that calendars that say the same thing agree.

import hawkes {
  Calendar, Change, Fading, Outage, Period, analyze, cascade_sizes, check_fit, family_trees, fit,
  likely_causes, log_likelihood,
}
import ./helpers/inputs { day_and_night, down, events_at, short_day }
import ./helpers/plain { Case, Cut, case_period }
import ./helpers/plain_calendar { Plan, fittable, recorded, shift_at, time_of, watched_ticks }

fn are_near(found: [F64], wanted: [F64]) -> Bool {
  found.size == wanted.size and every at, number in found { number.is_near(wanted[at], 1e-6) }
}

test "a day, a night and an outage, worked by hand" {
  (model, events) = (day_and_night(), events_at([3.0, 3.5, 4.0, 5.0, 6.25]))
  period = Period { start: 0.0, end: 10.0 }
  found = check_fit(model, events, period, [], short_day()).by_kind[0]
  expect are_near(found.gaps, [6.0, 1.196_735, 1.316_060, 0.724_033, 0.095_240])
  expect found.final_silence.is_near(1.104_728, 1e-6)
  expect log_likelihood(model, events, period, [], short_day()).is_near(-11.268_916, 1e-6)

  causes = likely_causes(model, events, short_day())
  expect causes.map(cause => cause.parent) == [none, none, 1, 2, 3]
  chances = causes.map(cause => cause.probability)
  expect are_near(chances, [1.0, 0.868_332, 0.516_456, 0.397_130, 0.412_471])
  expect family_trees(model, events, short_day()).trees == [[0], [1, 2, 3, 4]]
  expect cascade_sizes(model) == [2.0]
}

test "the same calendar serves a later period" {
  (events, earlier) = (events_at([5.0, 6.25]), events_at([3.0, 3.5, 4.0]))
  period = Period { start: 4.5, end: 10.0 }
  found = check_fit(day_and_night(), events, period, earlier, short_day()).by_kind[0]
  expect are_near(found.gaps, [0.285_598, 0.095_240])
    and found.final_silence.is_near(1.104_728, 1e-6)

  score = log_likelihood(day_and_night(), events, period, earlier, short_day())
  expect score.is_near(-3.312_780, 1e-6)

  // An earlier event may come before the first change.
  expect log_likelihood(day_and_night(), events, period, earlier + events_at([-1e3]), short_day())
    == score
}

test "the score and the rescaled times agree with a sum over every watched tick" (
  case: Case,
  plan: Plan,
  cut: Cut,
  is_steady: Bool,
) {
  (model, calendar) = (if is_steady { case.model() } else { plan.model(case) }, plan.calendar())
  period = Period { ..case_period, start: time_of(cut) }

  // The calendar doesn't apply to the earlier events, so those may lie in an outage.
  earlier = case.events().filter(event => event.time < period.start)
  events = recorded(calendar, case.events()).filter(event => event.time >= period.start)
  if watched_ticks(calendar, period).is_empty() {
    expect check_fit(model, events, period, earlier, calendar) fails :no_watched_time
    expect log_likelihood(model, events, period, earlier, calendar) fails :no_watched_time
    return
  }

  record = earlier + events
  score = log_likelihood(model, events, period, earlier, calendar)
  expect score.is_near(plain_calendar.log_likelihood(model, record, period, calendar), 1e-9)

  for kind, found in check_fit(model, events, period, earlier, calendar).by_kind {
    times = events.filter(event => event.kind == found.kind).map(event => event.time).sorted()
    expect found.gaps.size == times.size

    var clock = 0.0
    for at, gap in found.gaps + [found.final_silence] {
      clock += gap
      so_far = Period { ..period, end: times.get(at) else period.end }
      expect clock.is_near(
        plain_calendar.expected_count(model, record, kind, so_far, calendar),
        1e-9,
      )
    }
  }
}

test "unwatched time at a period's ends changes no score or check" (case: Case) {
  (model, events) = (case.model(), case.events())
  wide = Period { start: -1e9, end: 1e300 }
  outages: List<Outage> = [
    Outage { start: case_period.end, end: F64.max_value() },
    Outage { start: wide.start, end: case_period.start },
  ]

  calendar = Calendar { outages }
  expect check_fit(model, events, wide, calendar: calendar) == check_fit(model, events, case_period)
  expect log_likelihood(model, events, wide, calendar: calendar)
    == log_likelihood(model, events, case_period)
}

test "unwatched time at a period's ends changes no analysis" (case: Case, fading: Bool) {
  events = case.events()
  if events.is_empty() { return }

  calendar = down([(-1e9, case_period.start), (case_period.end, 1e300)])
  chosen = if fading { Fading.common } else { :per_kind }
  expect analyze(events, Period { start: -1e9, end: 1e300 }, chosen, calendar)
    == analyze(events, case_period, chosen)
}

test "one shift throughout gives the answers of no calendar" (case: Case) {
  events = case.events()
  if events.is_empty() { return }

  calendar = Calendar { changes: [1.0, -2.0, 3.0, 0.1].map(time => Change { time, shift: "all" }) }
  for fading in [Fading.common, :per_kind, :fixed(0.5)] {
    (found, steady) =
      (analyze(events, case_period, fading, calendar), analyze(events, case_period, fading))
    expect found.model.shift_rates.join([]) == steady.model.background_rates
    expect found.model.strengths == steady.model.strengths
    expect found.model.fade_times == steady.model.fade_times
    expect found == hawkes.Analysis { ..steady, model: found.model }
  }
}

// Says the same in the opposite order, with each outage in overlapping pieces, a change that
// changes nothing in each tick, and a visit to another shift inside each outage.
fn cut_up(calendar: Calendar) -> Calendar {
  var changes = copy calendar.changes
  for at in 0..20 {
    start = plain_calendar.time_of(at)
    if plain_calendar.is_down(calendar, start + 0.1) {
      changes.push(Change { time: start + 0.1, shift: "unseen" })
    }

    changes.push(Change { time: start + 0.2, shift: shift_at(calendar, start) })
  }

  outages = calendar.outages.flat_map(outage => {
    [
      Outage { ..outage, end: outage.start + 0.05 },
      Outage { ..outage, start: outage.start + 0.05 },
      Outage { start: outage.start + 0.1, end: outage.end - 0.1 },
    ]
  })

  Calendar { changes: changes.reversed(), outages: outages.reversed() }
}

test "calendars that say the same thing give the same analysis" (case: Case, plan: Plan) {
  calendar = plan.calendar()
  events = fittable(calendar, case.events())
  if events.is_empty() { return }

  expect analyze(events, case_period, :common, cut_up(calendar))
    == analyze(events, case_period, :common, calendar)
  expect fit(events.reversed(), case_period, :per_kind, cut_up(calendar))
    == fit(events, case_period, :per_kind, calendar)
}
