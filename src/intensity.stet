// Follows a model's rates through a list of events. All the boosts to one kind fade at the same
// pace, so one running total stands for all of them, and nothing has to visit each pair of events.

import math
import ./boosts { faded_share, log_boost }
import ./input { Record }
import ./model { Model }
import ./problem { Problem }
import ./timeline { Mark, Timeline }
import ./watch { Stretch }

// The rate of one kind, at a time that only moves forward.
pub type Intensity {
  // The background rate in each shift.
  background_rates: List<F64>,
  fade_time: F64,
  now: F64,

  // How many more follow-ons are expected from the events before now.
  owed: F64 = 0.0,

  // The same for the events at this very instant, which can't trigger each other.
  held_back: F64 = 0.0,

  // When `owed` last rose, and to what. This is still known after `owed` has underflowed.
  peak_time: F64,
  peak_owed: F64 = 0.0,

  // How many stretches `watch_until` has come to the end of.
  passed: Size = 0,

  // How many events it has expected in each shift.
  pub readonly expected_by_shift: List<F64>,
}

// The rate at `start`, as boosted by some earlier events, which are in order of time.
pub fn Intensity.new(model: Model, kind: Size, start: F64, earlier: [Mark]) -> Intensity {
  first_time = earlier.first()?.time else start
  shift_count = max(model.shifts.size, 1)
  var intensity = Intensity {
    background_rates: List.filled_by(shift_count, shift => model.rate_in(kind, shift)),
    expected_by_shift: List.filled(shift_count, 0.0),
    fade_time: model.fade_times[kind],
    now: first_time,
    peak_time: first_time,
  }

  for mark in earlier {
    _ = intensity.advance(mark.time)
    intensity.excite(model.strengths[mark.kind][kind])
  }

  _ = intensity.advance(start)
  intensity
}

pub fn Intensity.log_rate(self, shift: Size) -> F64 {
  background_rate = @background_rates[shift]
  if background_rate == 0.0 { return log_boost(@peak_owed, @fade_time, @now - @peak_time) }
  (background_rate + @owed / @fade_time).ln()
}

// Records an event that happens now.
pub fn Intensity.excite(edit self, strength: F64) { @held_back += strength }

// Moves on to a time, and returns how many events were expected in the watched stretches on the
// way. Each call has to be given the same stretches.
pub inline fn Intensity.watch_until(edit self, stretches: [Stretch], time: F64) -> F64 {
  var expected = 0.0
  while stretches.get(@passed) is some(stretch) and stretch.start < time {
    if @now < stretch.start { _ = @advance(stretch.start) }

    end = if time < stretch.end { time } else { stretch.end }
    background = @background_rates[stretch.shift] * (end - @now)
    step = background + @advance(end)
    expected += step
    @expected_by_shift[stretch.shift] += step
    if time < stretch.end { return expected }
    @passed += 1
  }

  _ = @advance(time)
  expected
}

// Moves on to a time, and returns how many follow-ons were expected on the way, if it was all
// watched.
fn Intensity.advance(edit self, time: F64) -> F64 {
  if time == @now { return 0.0 }

  elapsed = time - @now
  owed = @owed + @held_back
  if @held_back > 0.0 { (@peak_time, @peak_owed) = (@now, owed) }
  @owed = owed * (-elapsed / @fade_time).exp()
  @held_back = 0.0
  @now = time
  owed * faded_share(elapsed, @fade_time)
}

// Returns the logarithm of the rate of each entry's own kind, just before it happened.
pub fn log_rates_at_entries(model: Model, timeline: Timeline, earlier: [Mark] = []) -> List<F64>
    fails Problem {
  claim if succeeds { result.size == timeline.entries.size } else { fails :overflow }

  first = timeline.entries.first() else return []
  var log_rates = List.filled(timeline.entries.size, 0.0)
  for kind in 0..model.kinds.size {
    var intensity = Intensity(model, kind, first.time, earlier)
    for at, entry in timeline.entries {
      _ = intensity.advance(entry.time)
      if entry.kind == kind { log_rates[at] = intensity.log_rate(entry.shift) }
      intensity.excite(model.strengths[entry.kind][kind])
    }
  }

  limit = F64.max_value().ln()
  if not log_rates.all(log_rate => log_rate <= limit) { fail :overflow }
  log_rates
}

pub fn log_likelihood(model: Model, record: Record) -> F64 fails Problem {
  Record { period, watch, timeline, earlier } = record
  var expected_count = 0.0
  for kind, fade_time in model.fade_times {
    // This is what the background and the earlier events bring.
    var inherited = Intensity(model, kind, period.start, earlier)
    expected_count += inherited.watch_until(watch.stretches, period.end)

    watch.each_seen_share(timeline.entries, fade_time, (entry, share) => {
      expected_count += model.strengths[entry.kind][kind] * share
    })
  }

  if not expected_count.is_finite() { fail :overflow }
  math.sum(log_rates_at_entries(model, timeline, earlier)) - expected_count
}
