// Counts a kind's events in each part of the watched time, which is any run of its equal slices.

import math
import ../watch { Watch }
import ./arrivals { Arrival }
import ./tally { Tally }

const slice_count = 64

// The time at which each slice starts.
pub fn slice_starts(watch: Watch) -> List<F64> {
  width = math.sum_of(watch.stretches, stretch => (stretch.end - stretch.start) / F64(slice_count))
  var starts = List<F64>(), watched = 0.0
  for stretch in watch.stretches {
    while starts.size < slice_count {
      start = stretch.start + max(F64(starts.size) * width - watched, 0.0)
      if start >= stretch.end { break }
      starts.push(start)
    }

    watched += stretch.end - stretch.start
  }

  starts
}

// Returns a tally for each part. `clock` has the kind's rescaled time at each of `starts`, and then
// at the period's end.
pub fn tallies(arrivals: [Arrival], starts: [F64], clock: [F64]) -> List<Tally> {
  require not starts.is_empty(), clock.size == starts.size + 1

  var slices = List.filled(starts.size, Tally {}), at = 0
  for arrival in arrivals {
    while starts.get(at + 1) is some(next) and next <= arrival.time { at += 1 }
    slices[at].add_events(arrival.in_part())
  }

  var parts = List<Tally>()
  parts.reserve(slices.size * (slices.size + 1) / 2)
  for first in 0..slices.size {
    var part = Tally {}
    for last in first..slices.size {
      part.expected = clock[last + 1] - clock[first]
      part.add_events(slices[last])
      parts.push(part)
    }
  }

  parts
}
