// Tests that extreme input gets a sound answer or is refused with `:overflow`, and never gives NaN.

import hawkes {
  Analysis, Calendar, Change, Event, Fading, Model, Outage, Period, analyze, branching_ratio,
  check_fit, fit, likely_causes, log_likelihood,
}
import ./helpers/inputs { events_at, until }

test "a rate too large for a float is refused" {
  expect fit(events_at([0.0]), Period { start: 0.0, end: 1e-320 }, :fixed(1e-320)) fails :overflow
}

test "a rate or a count that overflows is refused" {
  events = events_at([0.0, 1e-300])
  expect hawkes.log_likelihood(
    Model(["a"], [1e308], [[0.0]], [1.0]),
    events,
    until(4.0),
  ) fails :overflow
  expect hawkes.log_likelihood(
    Model(["a"], [1.0], [[1e99]], [1e-300]),
    events,
    until(4.0),
  ) fails :overflow
}

test "a rescaled time that overflows is refused" {
  expect check_fit(Model(["a"], [1e308], [[0.0]], [1.0]), events_at([200.0]), Period {
    start: 100.0,
    end: 1100.0,
  }) fails :overflow
}

fn is_probability(number: F64) -> Bool { 0.0 <= number <= 1.0 }

fn expect_probabilities(analysis: Analysis) {
  expect is_probability(analysis.check.p_value)
  for cause in analysis.forest.causes {
    expect is_probability(cause.probability) and is_probability(cause.background_probability)
  }
}

test "any finite times get a sound answer, or overflow" (marks: List<(F64, Bool)>, fading: Fading) {
  events = marks
    .map(((time, is_a)) => Event { time, kind: if is_a { "a" } else { "b" } })
    .filter(event => event.time.is_finite())
  times = events.map(event => event.time)
  period = Period { start: times.min() else 0.0, end: times.max() else 0.0 }
  if not (0.0 < period.length() < F64.infinity()) { return }
  if fading is :fixed(time) and not (0.0 < time < F64.infinity()) { return }

  analysis = analyze(events, period, fading) catch problem {
    // Only a time or a fade time that's absurd in any unit may overflow.
    scales = times + if fading is :fixed(time) { [time] } else { [1.0] }
    expect problem == :overflow and scales.any(x => x != 0.0 and not (1e-50 < x.abs() < 1e50))
    return
  }

  expect_probabilities(analysis)
  if analysis.cascade_sizes is some(sizes) { expect sizes.all(size => size >= 1.0) }
}

// Stands for one of the sizes at which floats underflow or overflow.
type Extreme = Int where 0 <= it < 9
const extremes = [0.0, 5e-324, 1e-300, 1e-20, 1.0, 800.0, 1e20, 1e300, F64.max_value()]

fn expect_no_nan(
  model: Model,
  events: [Event],
  period: Period,
  earlier: [Event],
  calendar: Calendar,
) {
  score = log_likelihood(model, events, period, earlier, calendar) catch :overflow { 0.0 }
  expect score < F64.infinity()

  found = likely_causes(model, events, calendar) catch :overflow { [] }
  for cause in found {
    expect 0.0 <= cause.background_probability <= cause.probability <= 1.0
  }

  check = check_fit(model, events, period, earlier, calendar) catch :overflow { return }
  expect is_probability(check.p_value)
  for kind in check.by_kind {
    expect is_probability(kind.p_value) and is_probability(kind.distance)
    expect kind.final_silence >= 0.0 and kind.gaps.all(gap => gap >= 0.0)
  }
}

test "no answer is NaN, however extreme the model" (
  rates: [Extreme; 2],
  strengths: [[Extreme; 2]; 2],
  fades: [Extreme; 2],
  marks: List<(Extreme, Bool)>,
  earlier_marks: List<(Extreme, Bool)>,
) {
  extreme = Model(
    ["a", "b"],
    rates.map(at => extremes[at]),
    strengths.map(row => row.map(at => extremes[at])),
    fades.map(at => extremes[max(at, 1)]),
  )

  events = extreme_events(marks)
  period = Period { start: -1.0, end: events.map(event => event.time).max() else 0.0 }
  earlier = earlier_marks.map(((at, is_a)) => {
    Event { time: -2.0 - extremes[at], kind: if is_a { "a" } else { "b" } }
  })

  expect branching_ratio(extreme) >= 0.0
  expect_no_nan(extreme, events, period, earlier, Calendar {})
}

// Each of the extremes starts a shift, and the time from any one to the next may be an outage.
data WildCalendar { is_day: [Bool; 9], is_down: [Bool; 8] }

fn WildCalendar.calendar(self) -> Calendar {
  var calendar = Calendar { changes: [Change { time: -F64.max_value(), shift: "day" }] }
  for at, time in extremes {
    calendar.changes.push(Change { time, shift: if @is_day[at] { "day" } else { "night" } })
    if at > 0 and @is_down[at - 1] {
      calendar.outages.push(Outage { start: extremes[at - 1], end: time })
    }
  }

  calendar
}

fn extreme_events(marks: [(Extreme, Bool)]) -> List<Event> {
  marks.map(((at, is_a)) => Event { time: extremes[at], kind: if is_a { "a" } else { "b" } })
}

test "no answer is NaN, however extreme the model and its calendar" (
  rates: [[Extreme; 2]; 2],
  strengths: [[Extreme; 2]; 2],
  fades: [Extreme; 2],
  marks: List<(Extreme, Bool)>,
  wild: WildCalendar,
) {
  extreme = Model.with_shifts(
    ["a", "b"],
    ["day", "night"],
    rates.map(row => row.map(at => extremes[at])),
    strengths.map(row => row.map(at => extremes[at])),
    fades.map(at => extremes[max(at, 1)]),
  )

  (events, calendar) = (extreme_events(marks), wild.calendar())
  period = Period { start: -1.0, end: events.map(event => event.time).max() else 0.0 }
  expect_no_nan(extreme, events, period, [], calendar)
}

test "a fit with an extreme calendar gets a sound answer, or overflows" (
  marks: List<(Extreme, Bool)>,
  wild: WildCalendar,
  is_common: Bool,
) {
  events = extreme_events(marks)
  period = Period { start: -1.0, end: events.map(event => event.time).max() else return }
  fading = if is_common { Fading.common } else { :per_kind }
  analysis = analyze(events, period, fading, wild.calendar()) catch problem {
    // Night, which is the second shift, may not be watched at all.
    if problem is :event_in_unwatched_shift(_, change) {
      expect not wild.is_day[change - 1] and every at, is_down in wild.is_down {
        wild.is_day[at] or is_down or extremes[at] >= period.end
      }
    } else {
      expect problem == :overflow and period.end > 0.0
    }

    return
  }

  expect_probabilities(analysis)
}
