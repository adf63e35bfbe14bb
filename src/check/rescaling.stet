// Rescales time. On a clock that ticks once for each event of a kind that the model expects, the
// gaps between those events are exponential with a mean of 1, if the model is right.

import ../input { Record }
import ../intensity { Intensity }
import ../model { Model }
import ../watch { Watch }

// One kind's rescaled clock.
pub data Rescaled {
  gaps: List<F64>,
  final_silence: F64,

  // Its readings at each entry, and at each slice's start. Both end with the one at the period's
  // end.
  at_entries: List<F64>,
  at_slices: List<F64>,

  // How far it moved in each shift.
  by_shift: List<F64>,
}

pub fn rescale(model: Model, record: Record, slice_starts: [F64], kind: Size) -> Rescaled {
  Record { period, watch, timeline, earlier } = record
  var intensity = Intensity(model, kind, period.start, earlier)
  var gaps = List<F64>(), gap = 0.0
  var at_entries = List<F64>(), at_slices = List<F64>(), now = 0.0
  at_entries.reserve(timeline.entries.size + 1)
  for entry in timeline.entries {
    read_ahead(edit at_slices, slice_starts, intensity, watch, now, entry.time)
    step = intensity.watch_until(watch.stretches, entry.time)
    gap += step
    now += step
    at_entries.push(now)
    if entry.kind == kind { gaps.push(replace(edit gap, 0.0)) }
    intensity.excite(model.strengths[entry.kind][kind])
  }

  read_ahead(edit at_slices, slice_starts, intensity, watch, now, period.end)
  last_step = intensity.watch_until(watch.stretches, period.end)
  at_entries.push(now + last_step)
  at_slices.push(now + last_step)
  by_shift = intensity.expected_by_shift
  Rescaled { gaps, final_silence: gap + last_step, at_entries, at_slices, by_shift }
}

// Adds the rescaled time at each of some times that has no reading yet, as far as `until`. It moves
// a copy of the intensity, since stopping the real one on the way would round the gaps differently.
inline fn read_ahead(
  edit readings: List<F64>,
  times: [F64],
  intensity: Intensity,
  watch: Watch,
  now: F64,
  until: F64,
) {
  if not (times.get(readings.size) is some(first) and first <= until) { return }

  var ahead = copy intensity, reading = now
  while times.get(readings.size) is some(time) and time <= until {
    reading += ahead.watch_until(watch.stretches, time)
    readings.push(reading)
  }
}
