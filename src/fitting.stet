// Fits a model by maximum likelihood.

import ./model { Model }
import ./problem { Problem }
import ./timeline { Event, Period, Timeline, kinds_of }
import ./trial { KindFit }

// How a fit chooses its fade times.
pub type Fading =
  // The caller knows the fade time.
  | fixed(F64)

pub fn fit(events: [Event], period: Period, fading: Fading) -> Model fails Problem {
  kinds = kinds_of(events)
  timeline = Timeline.within(period, events, kinds)
  if events.is_empty() { fail :no_events }

  starts = List.filled_by(kinds.size, kind => trial.untriggered(timeline, period, kind))
  fits = match fading {
    :fixed(fade_time) => {
      if not (fade_time > 0.0 and fade_time.is_finite()) { fail :invalid_parameter }
      trial.refit(timeline, period, starts, fade_time)
    }
  }

  model_of(kinds, fits)
}

fn model_of(kinds: [Text], fits: [KindFit]) -> Model fails Problem {
  rates = fits.map(found => found.background_rate)
  strengths = List.filled_by(kinds.size, source => fits.map(found => found.strengths[source]))
  if not (rates + strengths.join([])).all(number => number.is_finite()) { fail :overflow }

  Model(kinds, rates, strengths, fits.map(found => found.fade_time))
}
