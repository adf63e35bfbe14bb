import ./tests/helpers/inputs { events_at }
import ./tests/helpers/simulation { simulate_events }

test "an analysis recovers the process that made the events" {
  truth = Model(["alarm", "fault"], [0.02, 0.05], [[0.0, 0.0], [1.5, 0.4]], [0.5, 0.5])
  period = Period { start: 0.0, end: 10_000.0 }
  sample = simulate_events(truth, period, 1)
  analysis = analyze(sample.events, period)

  expect (analysis.model.strength("fault", "alarm") else 0.0).is_near(1.5, 0.1)
  expect analysis.check.passes()

  // A fault's cascade has 1 / 0.6 faults, each with 1.5 alarms.
  sizes = analysis.cascade_sizes else panic("this process settles")
  expect sizes[0].is_near(1.0, 0.1) and sizes[1].is_near(2.5 / 0.6, 0.4)

  var right = 0
  for event, cause in analysis.forest.causes {
    right += Int(cause.is_background() == (sample.parents[event] is none))
  }

  expect right > sample.events.size * 9 / 10
}

test "an analysis chooses its fade times as it's asked to" {
  truth = Model(["alarm", "fault"], [0.05, 0.1], [[0.2, 0.0], [0.9, 0.4]], [0.02, 3.0])
  period = Period { start: 0.0, end: 1000.0 }
  events = simulate_events(truth, period, 1).events

  own = analyze(events, period, :per_kind)
  expect own.model.fade_times[0].is_near(0.02, 0.005) and own.model.fade_times[1].is_near(3.0, 1.5)
  expect own.check.passes()

  common = analyze(events, period, :common)
  expect common.model.fade_times[0] == common.model.fade_times[1] and not common.check.passes()
  expect analyze(events, period).model == common.model

  expect analyze(events, period, :fixed(0.25)).model.fade_times == [0.25, 0.25]
}

test "a runaway process has family trees and no cascade sizes" {
  period = Period { start: 0.0, end: 14.0 }
  events = simulate_events(Model(["a"], [1.0], [[1.4]], [1.0]), period, 1).events
  analysis = analyze(events, period)
  expect branching_ratio(analysis.model) > 1.0 and analysis.cascade_sizes is none
  expect analysis.forest.trees.sum(members => members.size) == events.size
}

test "events that come by themselves are called background" {
  period = Period { start: 0.0, end: 1500.0 }
  events = simulate_events(Model(["a"], [1.0], [[0.0]], [1.0]), period, each(1..=3)).events
  analysis = analyze(events, period)
  expect analysis.forest.trees.size > events.size * 99 / 100 and analysis.check.passes()
}

test "events that come like clockwork fail the check" {
  events = events_at(List.filled_by(100, tick => F64(tick)))
  expect not analyze(events, Period { start: 0.0, end: 100.0 }).check.passes()
}

test "a record with an outage in it fails the check" {
  period = Period { start: 0.0, end: 5000.0 }
  events = simulate_events(Model(["a"], [1.0], [[0.3]], [0.5]), period, 1).events
  expect analyze(events, period).check.passes()

  from = each(0.0, 2500.0)
  recorded = events.filter(event => not (from <= event.time <= from + 50.0))
  expect not analyze(recorded, period).check.passes()
}

fn is_probability(number: F64) -> Bool { 0.0 <= number <= 1.0 }

fn expect_probabilities(analysis: Analysis) {
  expect is_probability(analysis.check.p_value)
  for cause in analysis.forest.causes {
    expect is_probability(cause.probability) and is_probability(cause.background_probability)
  }
}

test "any finite times get a sound answer, or overflow" (marks: List<(F64, Bool)>, fading: Fading) {
  events = marks
    .map(((time, is_a)) => Event { time, kind: if is_a { "a" } else { "b" } })
    .filter(event => event.time.is_finite())
  times = events.map(event => event.time)
  period = Period { start: times.min() else 0.0, end: times.max() else 0.0 }
  if not (0.0 < period.length() < F64.infinity()) { return }
  if fading is :fixed(time) and not (0.0 < time < F64.infinity()) { return }

  analysis = analyze(events, period, fading) catch problem {
    // Only a time or a fade time that's absurd in any unit may overflow.
    scales = times + if fading is :fixed(time) { [time] } else { [1.0] }
    expect problem == :overflow and scales.any(x => x != 0.0 and not (1e-50 < x.abs() < 1e50))
    return
  }

  expect_probabilities(analysis)
  if analysis.cascade_sizes is some(sizes) { expect sizes.all(size => size >= 1.0) }
}

// Stands for one of the sizes at which floats underflow or overflow.
type Extreme = Int where 0 <= it < 9
const extremes = [0.0, 5e-324, 1e-300, 1e-20, 1.0, 800.0, 1e20, 1e300, F64.max_value()]

fn expect_no_nan(
  model: Model,
  events: [Event],
  period: Period,
  earlier: [Event],
  calendar: Calendar,
) {
  score = log_likelihood(model, events, period, earlier, calendar) catch :overflow { 0.0 }
  expect score < F64.infinity()

  found = likely_causes(model, events, calendar) catch :overflow { [] }
  for cause in found {
    expect 0.0 <= cause.background_probability <= cause.probability <= 1.0
  }

  check = check_fit(model, events, period, earlier, calendar) catch :overflow { return }
  expect is_probability(check.p_value)
  for kind in check.by_kind {
    expect is_probability(kind.p_value) and is_probability(kind.distance)
    expect kind.final_silence >= 0.0 and kind.gaps.all(gap => gap >= 0.0)
  }
}

test "no answer is NaN, however extreme the model" (
  rates: [Extreme; 2],
  strengths: [[Extreme; 2]; 2],
  fades: [Extreme; 2],
  marks: List<(Extreme, Bool)>,
  earlier_marks: List<(Extreme, Bool)>,
) {
  extreme = Model(
    ["a", "b"],
    rates.map(at => extremes[at]),
    strengths.map(row => row.map(at => extremes[at])),
    fades.map(at => extremes[max(at, 1)]),
  )

  events = extreme_events(marks)
  period = Period { start: -1.0, end: events.map(event => event.time).max() else 0.0 }
  earlier = earlier_marks.map(((at, is_a)) => {
    Event { time: -2.0 - extremes[at], kind: if is_a { "a" } else { "b" } }
  })

  expect branching_ratio(extreme) >= 0.0
  expect_no_nan(extreme, events, period, earlier, Calendar {})
}

// Each of the extremes starts a shift, and the time from any one to the next may be an outage.
data WildCalendar { is_day: [Bool; 9], is_down: [Bool; 8] }

fn WildCalendar.calendar(self) -> Calendar {
  var calendar = Calendar { changes: [Change { time: -F64.max_value(), shift: "day" }] }
  for at, time in extremes {
    calendar.changes.push(Change { time, shift: if @is_day[at] { "day" } else { "night" } })
    if at > 0 and @is_down[at - 1] {
      calendar.outages.push(Outage { start: extremes[at - 1], end: time })
    }
  }

  calendar
}

fn extreme_events(marks: [(Extreme, Bool)]) -> List<Event> {
  marks.map(((at, is_a)) => Event { time: extremes[at], kind: if is_a { "a" } else { "b" } })
}

test "no answer is NaN, however extreme the model and its calendar" (
  rates: [[Extreme; 2]; 2],
  strengths: [[Extreme; 2]; 2],
  fades: [Extreme; 2],
  marks: List<(Extreme, Bool)>,
  wild: WildCalendar,
) {
  extreme = Model.with_shifts(
    ["a", "b"],
    ["day", "night"],
    rates.map(row => row.map(at => extremes[at])),
    strengths.map(row => row.map(at => extremes[at])),
    fades.map(at => extremes[max(at, 1)]),
  )

  (events, calendar) = (extreme_events(marks), wild.calendar())
  period = Period { start: -1.0, end: events.map(event => event.time).max() else 0.0 }
  expect_no_nan(extreme, events, period, [], calendar)
}

test "a fit with an extreme calendar gets a sound answer, or overflows" (
  marks: List<(Extreme, Bool)>,
  wild: WildCalendar,
  is_common: Bool,
) {
  events = extreme_events(marks)
  period = Period { start: -1.0, end: events.map(event => event.time).max() else return }
  fading = if is_common { Fading.common } else { :per_kind }
  analysis = analyze(events, period, fading, wild.calendar()) catch problem {
    // Night, which is the second shift, may not be watched at all.
    if problem is :event_in_unwatched_shift(_, change) {
      expect not wild.is_day[change - 1] and every at, is_down in wild.is_down {
        wild.is_day[at] or is_down or extremes[at] >= period.end
      }
    } else {
      expect problem == :overflow and period.end > 0.0
    }

    return
  }

  expect_probabilities(analysis)
}

test "a refusal says what's wrong" {
  _ = analyze(events_at([1.0, 7.0]), Period { start: 0.0, end: 5.0 }) catch problem {
    expect "{problem}" == "event 1 is outside the period observed"
    return
  }

  panic("the event should have been refused")
}
