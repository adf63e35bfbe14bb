// Counts a kind's events in parts of the watched time and in shifts, beside the number that a model
// expects.

import math
import ../model { Model }
import ../timeline { Timeline }
import ../watch { Watch }
import ./tally { Tally }

// A part is any run of this many equal slices of the watched time.
const slice_count = 64

// The time at which each slice starts.
pub fn slice_starts(watch: Watch) -> List<F64> {
  width = math.sum_of(watch.stretches, stretch => (stretch.end - stretch.start) / F64(slice_count))
  var starts = List<F64>(), watched = 0.0
  for stretch in watch.stretches {
    while starts.size < slice_count {
      start = stretch.start + max(F64(starts.size) * width - watched, 0.0)
      if start >= stretch.end { break }
      starts.push(start)
    }

    watched += stretch.end - stretch.start
  }

  starts
}

// Returns a tally for each run of slices. `clock` has the kind's rescaled time at each of `starts`,
// and then at the period's end.
//
// A coarse timestamp, or a logger that comes back, can gather events at one instant. So a kind's
// events count once for each instant toward too many, and not at all where an outage ends.
pub fn over_time(
  timeline: Timeline,
  watch: Watch,
  kind: Size,
  starts: [F64],
  clock: [F64],
) -> List<Tally> {
  require not starts.is_empty(), clock.size == starts.size + 1

  var slices = List.filled(starts.size, Tally {}), at = 0, last_time = -F64.infinity()
  for entry in timeline.entries {
    if entry.kind != kind { continue }

    while starts.get(at + 1) is some(next) and next <= entry.time { at += 1 }
    slices[at].most += 1
    if entry.time > last_time and watch.leading_up_to(entry.time) is not none {
      slices[at].fewest += 1
    }

    last_time = entry.time
  }

  var runs = List<Tally>()
  runs.reserve(slices.size * (slices.size + 1) / 2)
  for first in 0..slices.size {
    var run = Tally {}
    for last in first..slices.size {
      run.expected = clock[last + 1] - clock[first]
      run.add_events(slices[last])
      runs.push(run)
    }
  }

  runs
}

// Returns a tally for each of the model's shifts that has watched time. `expected` has a number for
// every shift.
//
// An event at the instant of a change may have caused it, or been rounded up to it. So it counts
// against too few in both shifts. It only counts toward too many in the new one if that's quieter,
// and then that one expects as many more such events as rounding could bring.
pub fn by_shift(
  model: Model,
  timeline: Timeline,
  watch: Watch,
  kind: Size,
  expected: [F64],
) -> List<Tally> {
  if model.shifts.is_empty() { return [] }

  var tallies = expected.map(count => Tally { expected: count })
  var on_changes = List.filled(tallies.size, 0.0)
  for entry in timeline.entries {
    if entry.kind != kind { continue }

    tallies[entry.shift].most += 1
    before = watch.leading_up_to(entry.time)?.shift
    if before is some(old_shift) and old_shift != entry.shift {
      tallies[old_shift].most += 1
      if model.rate_in(kind, old_shift) <= model.rate_in(kind, entry.shift) { continue }
      on_changes[entry.shift] += 1.0
    }

    // An event that its shift has no watched time next to isn't one too many for that time.
    if before == entry.shift or watch.goes_on_from(entry.time) { tallies[entry.shift].fewest += 1 }
  }

  var watched = List<Tally>()
  for shift, allowance in rounded_into(model, timeline, watch, kind) {
    if watch.lengths[shift] == 0.0 { continue }

    tallies[shift].expected += min(on_changes[shift], allowance)
    watched.push(tallies[shift])
  }

  watched
}

// The most background events that could be expected to be rounded up into each shift. Timestamps
// are no coarser than the shortest gap between them.
fn rounded_into(model: Model, timeline: Timeline, watch: Watch, kind: Size) -> List<F64> {
  step = min(timeline.shortest_gap(), watch.span())
  var counts = List.filled(watch.lengths.size, 0.0)
  for at in 1..watch.stretches.size {
    (last, next) = (watch.stretches[at - 1], watch.stretches[at])
    if last.end == next.start { counts[next.shift] += step * model.rate_in(kind, last.shift) }
  }

  counts
}
