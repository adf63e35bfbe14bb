// Tests how the check judges an event at the very instant when an outage ends, or a rate rises.

import hawkes { Calendar, Change, Event, Model, Outage, check_fit }
import ../helpers/inputs { down, even_times, events_at, until, untriggered }
import ../helpers/simulation { simulate_events }

fn down_from(starts: [F64], length: F64) -> Calendar {
  down(starts.map(start => (start, start + length)))
}

fn unlinked(alarm_rate: F64, fault_rate: F64) -> Model {
  Model(["alarm", "fault"], [alarm_rate, fault_rate], [[0.0, 0.0], [0.0, 0.0]], [1.0, 1.0])
}

test "alarms between outages that touch are judged like those at the end of both" {
  calendar = down_from([10.0, 12.0, 30.0, 32.0, 50.0, 52.0], 2.0)
  [between, after] = [[12.0, 32.0, 52.0], [14.0, 34.0, 54.0]].map(times => {
    events = events_at([10.0, 30.0, 50.0], "fault") + events_at(times, "alarm")
    check_fit(unlinked(0.1, 0.1), events, until(60.0), [], calendar).p_value
  }) else panic("there are two records")

  expect between == after and after.is_near(0.213, 0.0005)
}

test "alarms pass at the ends of outages that cover the period's ends" {
  events = events_at([0.0, 36.0], "fault") + events_at([4.0, 40.0], "alarm")
  calendar = down_from([0.0, 36.0], 4.0)
  expect check_fit(unlinked(0.1, 0.1), events, until(40.0), [], calendar).passes()
}

test "a kind passes with an event at each end of ten outages in a row" {
  ends = List.filled_by(11, at => 2000.0 + 10.0 * F64(at))
  (model, events) = (untriggered([1.0]), events_at(even_times() + ends))
  expect check_fit(model, events, until(2100.0), [], down_from(ends[..10], 10.0)).passes()
}

// Time in which the alarms' rescaled clock stands still. It may open with a shift in which they
// hardly ever come, and goes on with outages that touch. Each of those is 1 long.
data Pause { has_lull: Bool, outage_count: Int where 0 <= it <= 3, is_listed_twice: Bool }

data Record { events: List<Event>, calendar: Calendar }

// Adds a fault as the pause starts, and an alarm as each part of it ends. Returns its length.
fn Record.add(edit self, pause: Pause, start: F64) -> F64 {
  part_count = Int(pause.has_lull) + pause.outage_count
  if part_count > 0 { @events += events_at([start], "fault") }

  for part in 0..part_count {
    (from, end) = (start + F64(part), start + F64(part + 1))
    @events += events_at([end], "alarm")
    if part == 0 and pause.has_lull {
      @calendar.changes += [Change { time: from, shift: "off" }, Change { time: end, shift: "on" }]
    } else {
      @calendar.outages.push(Outage { start: from, end })
      if pause.is_listed_twice { @calendar.outages.push(Outage { start: from + 0.5, end }) }
    }
  }

  F64(part_count)
}

test "no alarm comes too soon as an outage ends or its rate rises, wherever that is" (
  pauses: [Pause; 6],
) {
  calendar = Calendar { changes: [Change { time: -1.0, shift: "on" }] }
  var record = Record { events: [], calendar }

  // The first pause starts the period, and the last ends it. The rest come just after an alarm.
  var end = record.add(pauses[0], 0.0), paused = end
  for at, time in even_times() {
    end = time + paused
    record.events += events_at([end], "alarm")
    if (at + 1) % 400 != 0 { continue }

    start = end + 1e-6
    length = record.add(pauses[(at + 1) / 400], start)
    (end, paused) = (start + length, paused + length)
  }

  model = Model.with_shifts(
    ["alarm", "fault"],
    ["off", "on"],
    [[1e-12, 1.0], [0.003, 0.003]],
    [[0.0, 0.0], [0.0, 0.0]],
    [1.0, 1.0],
  )

  expect check_fit(model, record.events, until(end), [], record.calendar).by_kind[0].p_value > 0.5
}

test "alarms that are rounded to where the rescaled clock restarts don't seem to follow faults" {
  period = until(100_000.0)
  model = Model.with_shifts(
    ["alarm", "fault"],
    ["off", "on"],
    [[0.0, 0.001], [0.01, 0.01]],
    [[0.0, 0.0], [0.0, 0.0]],
    [1.0, 1.0],
  )

  on = [Change { time: 0.0, shift: "on" }]
  var events = simulate_events(model, period, 1, on).events, calendar = Calendar { changes: on }

  // The clock stops at each of four faults, and an alarm comes as it restarts.
  is_outage = each(true, false)
  for fault in events.filter(event => event.kind == "fault")[..4] {
    (start, end) = (fault.time, fault.time + 0.001)
    events += events_at([end], "alarm")
    if is_outage {
      calendar.outages.push(Outage { start, end })
    } else {
      calendar.changes += [Change { time: start, shift: "off" }, Change { time: end, shift: "on" }]
    }
  }

  expect check_fit(model, events, period, [], calendar).passes()
  expect not check_fit(model, events, period, [], Calendar { changes: on }).passes()
}

test "what a failing logger reports each time that it comes back doesn't make a part too busy" {
  ends = List.filled_by(50, at => 2010.0 + 10.0 * F64(at))
  watched = each(0.0, 0.001)
  calendar = down(ends.map(end => (end - 10.0 + watched, end)))
  expect check_fit(untriggered([1.0]), events_at(even_times() + ends), until(2500.0), [], calendar)
    .passes()
}
