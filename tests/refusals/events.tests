// Tests what's refused in the events, the earlier events and a fit's fading. src/input.tests has
// the period's refusals, and src/model.tests has those of a model's parameters.

import hawkes { Model, Period, analyze, check_fit, family_trees, fit, log_likelihood }
import ../helpers/inputs { events_at, halving, until }

test "a refusal says what's wrong" {
  _ = analyze(events_at([1.0, 7.0]), Period { start: 0.0, end: 5.0 }) catch problem {
    expect "{problem}" == "event 1 is outside the period observed"
    return
  }

  panic("the event should have been refused")
}

test "a fit refuses bad input" {
  expect fit([], until(10.0), :fixed(1.0)) fails :no_events
  expect fit(events_at([1.0, 11.0]), until(10.0), :fixed(1.0)) fails :outside_period(1)
  bad = each(0.0, -1.0, F64.nan(), F64.infinity())
  expect fit(events_at([1.0]), until(10.0), :fixed(bad)) fails :invalid_parameter
}

test "an event of an unknown kind is refused" {
  model = Model(["a"], [1.0], [[0.5]], [1.0])
  expect family_trees(model, events_at([1.0]) + events_at([0.0], "b")) fails :unknown_kind(1)
}

test "a bad earlier event is refused, by its position in that list" {
  (time, kind, message) = each(
    (F64.nan(), "a", "the time of earlier event 1 isn't finite"),
    (-F64.infinity(), "a", "the time of earlier event 1 isn't finite"),
    (F64.infinity(), "a", "the time of earlier event 1 isn't finite"),
    (-3.0, "b", "earlier event 1 is of a kind that the model doesn't have"),
    (0.0, "a", "earlier event 1 isn't before the period's start"),
    (7.0, "a", "earlier event 1 isn't before the period's start"),
  )

  earlier = events_at([-1.0]) + events_at([time], kind) + events_at([-2.0])
  var messages = List<Text>()
  _ = check_fit(halving(), [], until(2.0), earlier) catch problem { messages.push("{problem}") }
  _ = log_likelihood(halving(), [], until(2.0), earlier) catch problem {
    messages.push("{problem}")
  }

  expect messages == [message, message]
}

test "an event from before the period is still refused in the main list" {
  (events, earlier) = (events_at([1.0, -0.5]), events_at([-1.0]))
  expect check_fit(halving(), events, until(2.0), earlier) fails :outside_period(1)
  expect log_likelihood(halving(), events, until(2.0), earlier) fails :outside_period(1)
}
