// Counts a kind's events in parts of the watched time, beside the number that a model expects.

import math
import ./timeline { Timeline }
import ./watch { Watch }

// A part is any run of this many equal slices of the watched time.
const slice_count = 64

// Some events can't be placed for sure, so `fewest` is the count that could be too many, and `most`
// is the one that could be too few.
pub data Tally { expected: F64 = 0.0, fewest: Size = 0, most: Size = 0 }

// The time at which each slice starts.
pub fn slice_starts(watch: Watch) -> List<F64> {
  width = math.sum_of(watch.stretches, stretch => (stretch.end - stretch.start) / F64(slice_count))
  var starts = List<F64>(), watched = 0.0
  for stretch in watch.stretches {
    while starts.size < slice_count {
      start = stretch.start + max(F64(starts.size) * width - watched, 0.0)
      if start >= stretch.end { break }
      starts.push(start)
    }

    watched += stretch.end - stretch.start
  }

  starts
}

// Returns a tally for each run of slices. `clock` has the kind's rescaled time at each of `starts`,
// and then at the period's end.
//
// A coarse timestamp, or a logger that comes back, can gather events at one instant. So a kind's
// events count once for each instant toward too many, and not at all where an outage ends.
pub fn over_time(
  timeline: Timeline,
  watch: Watch,
  kind: Size,
  starts: [F64],
  clock: [F64],
) -> List<Tally> {
  require not starts.is_empty(), clock.size == starts.size + 1

  var slices = List.filled(starts.size, Tally {}), at = 0, last_time = -F64.infinity()
  for entry in timeline.entries {
    if entry.kind != kind { continue }

    while starts.get(at + 1) is some(next) and next <= entry.time { at += 1 }
    slices[at].most += 1
    if entry.time > last_time and watch.leading_up_to(entry.time) is not none {
      slices[at].fewest += 1
    }

    last_time = entry.time
  }

  var runs = List<Tally>()
  for first in 0..slices.size {
    var run = Tally {}
    for last in first..slices.size {
      run.expected = clock[last + 1] - clock[first]
      run.fewest += slices[last].fewest
      run.most += slices[last].most
      runs.push(run)
    }
  }

  runs
}
