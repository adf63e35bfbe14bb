// Follows a model's rates through a list of events. All the boosts to one kind fade at the same
// pace, so one running total stands for all of them, and nothing has to visit each pair of events.

import math
import ./model { Model }
import ./problem { Problem }
import ./timeline { Event, Period, Timeline }

// The rate of one kind, at a time that only moves forward.
pub type Intensity {
  background_rate: F64,
  fade_time: F64,
  now: F64,

  // How many more follow-ons are expected from the events before now.
  owed: F64 = 0.0,

  // The same for the events at this very instant, which can't trigger each other.
  held_back: F64 = 0.0,
}

pub fn Intensity.new(model: Model, kind: Size, start: F64) -> Intensity {
  Intensity {
    background_rate: model.background_rates[kind],
    fade_time: model.fade_times[kind],
    now: start,
  }
}

pub fn Intensity.rate(self) -> F64 { @background_rate + @owed / @fade_time }

// Records an event that happens now.
pub fn Intensity.excite(edit self, strength: F64) { @held_back += strength }

// Moves on to a time, and returns how many events were expected on the way.
pub fn Intensity.advance(edit self, time: F64) -> F64 {
  if time == @now { return 0.0 }

  elapsed = time - @now
  owed = @owed + @held_back
  @owed = owed * (-elapsed / @fade_time).exp()
  @held_back = 0.0
  @now = time
  @background_rate * elapsed + owed * faded_share(elapsed, @fade_time)
}

// The share of an event's follow-ons that are expected by the time that it has the given age.
pub fn faded_share(age: F64, fade_time: F64) -> F64 { -(-age / fade_time).expm1() }

// Returns the rate of each entry's own kind, just before it happened.
pub fn rates_at_entries(model: Model, timeline: Timeline) -> List<F64> fails Problem {
  claim if succeeds { result.size == timeline.entries.size }

  first = timeline.entries.first() else return []
  var rates = List.filled(timeline.entries.size, 0.0)
  for kind in 0..model.kinds.size {
    var intensity = Intensity(model, kind, first.time)
    for at, entry in timeline.entries {
      _ = intensity.advance(entry.time)
      if entry.kind == kind { rates[at] = intensity.rate() }
      intensity.excite(model.strengths[entry.kind][kind])
    }
  }

  if not rates.all(rate => rate.is_finite()) { fail :overflow }
  rates
}

pub fn log_likelihood(model: Model, events: [Event], period: Period) -> F64 fails Problem {
  timeline = Timeline.within(period, events, model.kinds)

  var expected_count = 0.0
  for kind, fade_time in model.fade_times {
    expected_count += model.background_rates[kind] * period.length()
    for entry in timeline.entries {
      share = faded_share(period.end - entry.time, fade_time)
      expected_count += model.strengths[entry.kind][kind] * share
    }
  }

  if not expected_count.is_finite() { fail :overflow }
  math.sum_of(rates_at_entries(model, timeline), rate => rate.ln()) - expected_count
}
