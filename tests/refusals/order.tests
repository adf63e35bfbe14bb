// Tests which refusal is given when several things are wrong at once.

import hawkes { Calendar, Event, Problem, check_fit, fit, log_likelihood }
import ../helpers/inputs { down, events_at, until, untriggered }

// What the check, the score and a fit with a bad fade time each refuse.
fn first_refusals(events: [Event], earlier: [Event], calendar: Calendar) -> List<Problem> {
  (model, period) = (untriggered([1.0]), until(10.0))
  var problems = List<Problem>()
  _ = check_fit(model, events, period, earlier, calendar) catch e { problems.push(e) }
  _ = log_likelihood(model, events, period, earlier, calendar) catch e { problems.push(e) }
  _ = fit(events, period, :fixed(-1.0), calendar) catch e { problems.push(e) }
  problems
}

test "when several things are wrong, they're refused in a set order" {
  (events, earlier) = (events_at([5.0]), events_at([1.0]))
  calendar = down([(3.0, 3.0), (-1.0, 20.0)])
  expect first_refusals(events + events_at([11.0]), earlier, calendar)
    == List.filled(3, Problem.outside_period(1))

  // A fit takes no earlier events.
  expect first_refusals(events, earlier, calendar)
    == [:earlier_not_before_period(0), :earlier_not_before_period(0), :invalid_outage(0)]
  expect first_refusals(events, [], calendar) == List.filled(3, Problem.invalid_outage(0))
  expect first_refusals(events, [], down([(-1.0, 20.0)])) == List.filled(3, Problem.no_watched_time)
  expect first_refusals(events, [], down([(4.0, 6.0)]))
    == List.filled(3, Problem.inside_outage(0, 0))
  expect first_refusals(events, [], Calendar {}) == [:invalid_parameter]
}
