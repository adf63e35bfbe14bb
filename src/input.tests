const day = Period { start: 0.0, end: 24.0 }

fn at(time: F64, kind: Str = "a") -> Event { Event { time, kind } }

test "events are sorted by time, and ties keep their order" {
  events = [at(3.0, "b"), at(1.0, "b"), at(3.0, "a"), at(-2.0, "a")]
  expect kinds_of(events) == ["a", "b"]

  timeline = for_fit(events, Period { ..day, start: -2.0 }, Calendar {}).record.timeline
  expect timeline.entries.map(entry => entry.event) == [3, 1, 0, 2]
  expect timeline.entries.map(entry => entry.kind) == [0, 1, 1, 0]
}

test "a bad event is named by its position in the caller's list" {
  bad_time = each(F64.nan(), F64.infinity(), -F64.infinity())
  expect marks_within(day, [at(5.0), at(bad_time)], ["a"]) fails :time_not_finite(1)
  expect marks_within(day, [at(5.0), at(1.0, "b")], ["a"]) fails :unknown_kind(1)
  expect marks_within(day, [at(5.0), at(each(-0.1, 24.1))], ["a"]) fails :outside_period(1)
}

test "a period includes both of its ends" {
  expect marks_within(day, [at(0.0), at(24.0)], ["a"]).size == 2
}

test "a period needs a finite length above zero" {
  period = Period { start: -1e308, end: each(-1e308, -1.5e308, 1e308, F64.nan(), F64.infinity()) }
  expect marks_within(period, [], []) fails :invalid_period
}
