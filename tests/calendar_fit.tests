// Tests fitting with a calendar. test/calendars.stet fits many long records.

import hawkes { Calendar, Event, Fading, Model, Outage, Period, analyze, fit, why_withheld }
import ./plain { Case, case_period, events_at }
import ./plain_calendar { Plan, recorded, share_in, tick, watched_ticks }

fn until(end: F64) -> Period { Period { start: 0.0, end } }

fn down(start: F64, end: F64) -> Calendar { Calendar { outages: [Outage { start, end }] } }

// The likelihood is concave in the rates and strengths. So it's at its top if each one gains as
// much as it costs, or is 0 and would gain less.
fn is_at_top(parameter: F64, gain: F64, cost: F64) -> Bool {
  gain <= cost * 1.000_001 and (parameter == 0.0 or gain >= cost * 0.999_999)
}

test "no rate or strength can be changed for the better" (case: Case, plan: Plan, is_fixed: Bool) {
  calendar = Calendar { outages: plan.calendar().outages }
  (events, ticks) = (recorded(calendar, case.events()), watched_ticks(calendar, case_period))
  if events.is_empty() or ticks.is_empty() { return }

  fading = if is_fixed { Fading.fixed(case.model().fade_times[0]) } else { :per_kind }
  model = fit(events, case_period, fading, calendar)
  for target, name in model.kinds {
    fade_time = model.fade_times[target]
    var background_gain = 0.0, gains = List.filled(model.kinds.size, 0.0), costs = copy gains
    for event in events {
      costs[plain.kind_of(model, event)] += share_in(ticks, event, fade_time)
      if event.kind != name { continue }

      rate = plain.rate(model, events, target, event.time)
      background_gain += 1.0 / rate
      for source in events.filter(other => other.time < event.time) {
        faded = ((source.time - event.time) / fade_time).exp()
        gains[plain.kind_of(model, source)] += faded / fade_time / rate
      }
    }

    expect is_at_top(model.background_rates[target], background_gain, tick * F64(ticks.size))
    for source, gain in gains {
      strength = model.strengths[source][target]
      if events.any(event => event.kind == model.kinds[source] and ticks.has(event.time)) {
        expect is_at_top(strength, gain, costs[source])
      } else {
        expect strength == 0.0
      }
    }
  }
}

test "unwatched time at a period's ends changes no analysis" (case: Case, fading: Bool) {
  events = case.events()
  if events.is_empty() { return }

  outages = down(-1e9, case_period.start).outages + down(case_period.end, 1e300).outages
  chosen = if fading { Fading.common } else { :per_kind }
  expect analyze(events, Period { start: -1e9, end: 1e300 }, chosen, Calendar { outages })
    == analyze(events, case_period, chosen)
}

// Each of these comes a little sooner than the last, and the last is before 41.
fn quickening() -> List<Event> {
  events_at(List.filled_by(100, at => 100.0 * (1.0 + F64(at + 1) / 200.0).ln()))
}

test "a boost isn't seen to fade in an outage" {
  analysis = analyze(quickening(), until(1000.0), each(:common, :per_kind), down(41.0, 1000.0))
  expect analysis.model.fade_times == [41.0]
  expect analysis.model.strengths[0][0].is_near(0.474, 0.0005)
  expect analysis.cascade_sizes is none and why_withheld(analysis.model) == :not_seen_to_fade
}

test "the watched span includes the outages within it, and not an event that's alone after it" {
  calendar = Calendar { outages: down(41.0, 1000.0).outages + down(0.01, 0.02).outages }
  expect fit(quickening(), until(1000.0), calendar: calendar).fade_times == [41.0]

  events = quickening() + events_at([1000.0])
  expect fit(events, until(1000.0), calendar: calendar).fade_times == [41.0]
}

test "a kind that only comes where an outage starts triggers nothing" {
  events = events_at([10.0], "power cut") + events_at([2.0, 6.0, 12.0, 12.1, 12.2, 16.0], "alarm")
  model = fit(events, until(20.0), each(:fixed(1.0), :common, :per_kind), down(10.0, 12.0))
  expect model.kinds == ["alarm", "power cut"] and model.strengths[1] == [0.0, 0.0]
}

test "a parent may lie before an outage" {
  model = Model(["a"], [0.01], [[0.5]], [1.0])
  expect hawkes.family_trees(model, events_at([12.0, 9.0]), down(10.0, 12.0)).trees == [[1, 0]]
}

test "across an outage, the likeliest fade time can be shorter than every gap" {
  // A long fade time would expect more of the a's follow-ons after the outage's end. With fade
  // time f, the b's density is exp(-2.01 / f) / f over the share of those that would be seen.
  events = events_at([9.99]) + events_at([12.0], "b")
  calendar = down(10.0, 12.0)
  model = fit(events, until(20.0), :common, calendar)
  expect model.fade_times[0].is_near(0.6547, 0.0001)
}

test "no fixed fade time does better than the fitted ones" (case: Case, plan: Plan) {
  calendar = Calendar { outages: plan.calendar().outages }
  (events, ticks) = (recorded(calendar, case.events()), watched_ticks(calendar, case_period))
  if events.is_empty() or ticks.is_empty() { return }

  common = fitted_score(events, :common, calendar)
  expect fitted_score(events, :per_kind, calendar) >= common - 1e-5

  span = ticks[ticks.size - 1] + tick - ticks[0]
  for step in 0..30 {
    expect common >= fitted_score(events, :fixed(span * F64(0.8).powi(step)), calendar) - 1e-5
  }
}

fn fitted_score(events: [Event], fading: Fading, calendar: Calendar) -> F64 {
  model = fit(events, case_period, fading, calendar)
  plain_calendar.log_likelihood(model, events, case_period, calendar)
}
