// Counts a kind's events in each of the model's shifts.

import ../input { Record }
import ../model { Model }
import ./arrivals { Arrival }
import ./tally { Tally }

// Returns a tally for each shift that has watched time. `expected` has a number for every shift.
pub fn tallies(
  model: Model,
  record: Record,
  kind: Size,
  arrivals: [Arrival],
  expected: [F64],
) -> List<Tally> {
  if model.shifts.is_empty() { return [] }

  var by_shift = expected.map(count => Tally { expected: count })
  var on_falls = List.filled(by_shift.size, 0.0)
  for arrival in arrivals {
    shift = record.timeline.entries[arrival.at].shift
    by_shift[shift].add_events(arrival.in_shift())
    if arrival.edge is :fall { on_falls[shift] += 1.0 }
    if arrival.in_old_shift() is some(counted) {
      ended = record.watch.leading_up_to(arrival.time) else panic("a change ends a stretch")
      by_shift[ended.shift].add_events(counted)
    }
  }

  // A quieter shift expects the events at its start, up to as many as rounding could bring.
  var watched = List<Tally>()
  for shift, allowance in rounded_into(model, record, kind) {
    if record.watch.lengths[shift] == 0.0 { continue }

    by_shift[shift].expected += min(on_falls[shift], allowance)
    watched.push(by_shift[shift])
  }

  watched
}

// The most background events that could be expected to be rounded up into each shift. Timestamps
// are no coarser than the shortest gap between them.
fn rounded_into(model: Model, record: Record, kind: Size) -> List<F64> {
  Record { watch, timeline, .. } = record
  step = min(timeline.shortest_gap(), watch.span())
  var counts = List.filled(watch.lengths.size, 0.0)
  for at in 1..watch.stretches.size {
    (last, next) = (watch.stretches[at - 1], watch.stretches[at])
    if last.end == next.start { counts[next.shift] += step * model.rate_in(kind, last.shift) }
  }

  counts
}
