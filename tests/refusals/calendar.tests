// Tests what's refused when there's a calendar.

import hawkes {
  Calendar, Change, Event, Period, analyze, check_fit, family_trees, fit, likely_causes,
  log_likelihood,
}
import ../helpers/inputs {
  by_day, day_and_night, down, events_at, halving, month_with_a_holiday, shifts_from, until,
}
import ../helpers/plain { Case, case_period }
import ../helpers/plain_calendar { Plan, is_down, watched_ticks }
import ../helpers/refusals { from_each }

const month = Period { start: 0.0, end: 30.0 }

const calls = 6
const calls_with_a_period = 4

// What each call says is wrong. The last two take no period.
fn refusals(events: [Event], period: Period, calendar: Calendar) -> List<Text> {
  var said = List<Text>()
  _ = analyze(events, period, :fixed(0.01), calendar) catch e { said.push("{e}") }
  _ = fit(events, period, :common, calendar) catch e { said.push("{e}") }
  _ = check_fit(halving(), events, period, [], calendar) catch e { said.push("{e}") }
  _ = log_likelihood(halving(), events, period, [], calendar) catch e { said.push("{e}") }
  _ = likely_causes(halving(), events, calendar) catch e { said.push("{e}") }
  _ = family_trees(halving(), events, calendar) catch e { said.push("{e}") }
  said
}

test "a bad outage is refused by its position, even beyond the period" {
  (start, end, message) = each(
    (F64.nan(), 5.0, "the start or the end of outage 1 isn't finite"),
    (5.0, F64.nan(), "the start or the end of outage 1 isn't finite"),
    (-F64.infinity(), -5.0, "the start or the end of outage 1 isn't finite"),
    (50.0, F64.infinity(), "the start or the end of outage 1 isn't finite"),
    (5.0, 5.0, "outage 1 doesn't end after it starts"),
    (51.0, 50.0, "outage 1 doesn't end after it starts"),
  )

  calendar = down([(22.0, 26.0), (start, end), (2.0, 3.0)])
  expect refusals(events_at([1.0]), month, calendar) == from_each(calls, message)
}

test "an event on the end of one outage is refused if it's inside another" {
  calendar = down([(24.0, 28.0), (23.0, 24.0), (22.0, 26.0)])
  expect refusals(events_at([29.0, 24.0]), month, calendar)
    == from_each(calls, "event 1 is inside outage 2")
  expect refusals(events_at([22.0, 28.0]), month, calendar) == []
}

test "an event between two outages that touch is accepted" {
  expect refusals(events_at([24.0]), month, down([(22.0, 24.0), (24.0, 28.0)])) == []
}

test "a period with no watched time is refused" {
  (time, calendar) = each((0.0, down([(0.0, 30.0)])), (10.0, down([(10.0, 99.0), (-1.0, 10.0)])))
  expect refusals(events_at([time]), month, calendar)
    == from_each(calls_with_a_period, "the outages leave no watched time in the period")
}

test "the first event that's inside an outage is refused, and no other" (case: Case, plan: Plan) {
  (events, calendar) = (case.events(), plan.calendar())
  if watched_ticks(calendar, case_period).is_empty() { return }

  hidden = events.find_where(event => is_down(calendar, event.time))
  _ = log_likelihood(case.model(), events, case_period, [], calendar) catch problem {
    :inside_outage(event, outage) = problem else panic("nothing else is wrong")
    expect event == hidden
    expect calendar.outages[outage].start < events[event].time < calendar.outages[outage].end
    return
  }

  expect hidden is none
}

test "a bad change is refused by its position, even beyond the period" {
  (time, shift, message) = each(
    (F64.nan(), "day", "the time of change 1 isn't finite"),
    (F64.infinity(), "day", "the time of change 1 isn't finite"),
    (-F64.infinity(), "day", "the time of change 1 isn't finite"),
    (-0.0, "day", "changes 1 and 3 are at the same instant"),
    (40.0, "day", "changes 0 and 1 are at the same instant"),
  )

  calendar = shifts_from([(40.0, "holiday"), (time, shift), (10.0, "night"), (0.0, "day")])
  expect refusals(events_at([1.0]), month, calendar) == from_each(calls, message)
}

test "a period's start or an event before the first change is refused" {
  calendar = shifts_from([(10.0, "night"), (2.0, "day")])
  expect refusals(events_at([2.0]), Period { ..month, start: 2.0 }, calendar) == []

  of_period =
    from_each(calls_with_a_period, "the period starts before change 1, which is the first")
  expect refusals(events_at([2.0]), month, calendar) == of_period
  expect refusals(events_at([2.0]), month, Calendar {
    ..calendar,
    outages: down([(0.0, 2.0)]).outages,
  }) == of_period

  of_event =
    from_each(calls - calls_with_a_period, "event 1 is before change 1, which is the first")
  expect refusals(events_at([2.0, 1.0]), month, calendar) == of_period + of_event
}

test "a model with shifts is refused without changes, even with no events" {
  (model, events) = (day_and_night(), events_at(each([3.0, 3.5, 4.0, 5.0, 6.25], List<F64>())))
  calendar = each(Calendar {}, down([(22.0, 26.0)]))
  expect likely_causes(model, events, calendar) fails :no_changes
  expect family_trees(model, events, calendar) fails :no_changes
  expect check_fit(model, events, month, [], calendar) fails :no_changes
  expect log_likelihood(model, events, month, [], calendar) fails :no_changes
}

test "a model only needs the shifts that are in force at an event or for some watched time" {
  model = day_and_night()
  calendar = shifts_from([(20.0, "night"), (0.0, "day"), (10.0, "holiday"), (-5.0, "strike")])
  expect likely_causes(model, events_at([9.0, 20.0]), calendar).size == 2
  expect likely_causes(model, events_at([9.0, 10.0]), calendar) fails :event_in_unknown_shift(1, 2)
  expect check_fit(model, [], month, [], calendar) fails :unknown_shift(2)
  expect log_likelihood(model, [], month, [], calendar) fails :unknown_shift(2)

  hidden = Calendar { ..calendar, outages: down([(10.0, 20.0)]).outages }
  expect log_likelihood(model, [], month, events_at([-1.0]), hidden).is_finite()
  expect check_fit(model, events_at([10.0]), month, [], hidden) fails :event_in_unknown_shift(0, 2)
}

test "an event may fall between two outages that touch, and not in one outage over both" {
  events = by_day() + events_at([24.0])
  whole = Calendar { ..month_with_a_holiday(), outages: down([(22.0, 28.0)]).outages }
  expect analyze(events, until(30.0), :fixed(0.01), whole) fails :inside_outage(7, 0)

  touching = Calendar { ..whole, outages: down([(22.0, 24.0), (24.0, 28.0)]).outages }
  model = analyze(events, until(30.0), :fixed(0.01), touching).model
  expect model.background_rate("a", "day") is some(rate) and rate.is_near(0.571_429, 1e-6)
}

test "one bad thing in a good fit is refused" {
  var events = by_day(), period = until(30.0), calendar = month_with_a_holiday()
  wanted: hawkes.Problem = match each(0..5) {
    0 => {
      events += events_at([24.0])
      :inside_outage(7, 0)
    }
    1 => {
      calendar.changes.push(Change { time: 10.0, shift: "night" })
      :simultaneous_changes(2, 4)
    }
    2 => {
      calendar.outages += down([(5.0, 5.0)]).outages
      :invalid_outage(2)
    }
    3 => {
      period.start = -1.0
      :period_before_first_change(1)
    }
    else => {
      events += events_at([40.0])
      period.end = 40.0
      :event_in_unwatched_shift(7, 3)
    }
  }

  _ = fit(events, period, :fixed(0.01), calendar) catch problem {
    expect problem == wanted
    return
  }

  panic("the fit should have been refused")
}
