// Fits a model by maximum likelihood.

import math
import parallel
import ../calendar { Calendar }
import ../input { FitInput, Record }
import ../model { Model }
import ../problem { Problem }
import ../timeline { Event, Period }
import ./peak
import ./trial { KindFit }

// How a fit chooses its fade times.
pub type Fading =
  // One fade time is fitted for all kinds, which is steadier when some have few events.
  | common

  // Each kind of follow-on gets a fade time of its own.
  | per_kind

  // The caller knows the fade time.
  | fixed(F64)

pub fn fit(events: [Event], period: Period, fading: Fading, calendar: Calendar) -> Model
    fails Problem {
  claim if succeeds and fading is not :fixed(_) {
    every bounds: Period {
      if calendar.only_watches(period, bounds) {
        result.has_unseen_fade or result.fades_before(bounds.length())
      }
    }
  }

  claim if succeeds {
    calendar.admits(events, result.shifts) and calendar.covers(period, result.shifts)
  }

  claim if succeeds {
    every shift: Text {
      result.shifts.has(shift) == calendar.watches_shift(period, shift)
    }
  }

  FitInput { kinds, shifts, record } = input.for_fit(events, period, calendar)
  starts = List.filled_by(kinds.size, kind => trial.untriggered(record, kind))
  fits = match fading {
    :common => fit_together(record, starts)
    :per_kind => parallel.map(starts, start => fit_together(record, [start])[0])
    :fixed(fade_time) => {
      if not (fade_time > 0.0 and fade_time.is_finite()) { fail :invalid_parameter }
      trial.refit(record, starts, fade_time)
    }
  }

  prove every bounds: Period {
    if calendar.only_watches(period, bounds) { 0.0 < record.watch.span() <= bounds.length() }
  } by {
    record.watch.span_is_least(calendar, period, shifts, bounds)
  }

  var fitted = model_of(kinds, shifts, fits)
  if fading is not :fixed(_) { fitted.mark_search_limit(search_limit(record.watch.span())) }
  fitted
}

// The search can't tell a fade time this long from the watched span, where it stops.
fn search_limit(span: F64) -> F64 {
  claim if span > 0.0 { result <= span }

  span * (1.0 - peak.precision)
}

// Fits some kinds with the one fade time that suits them best. The likelihood can have a peak at
// each time scale, so all are scanned, from the shortest that could win up to the watched span.
fn fit_together(record: Record, starts: [KindFit]) -> List<KindFit> fails Problem {
  (entries, span) = (record.timeline.entries, record.watch.span())

  // The search is over the logarithm of a share of the span, so the unit of time doesn't matter.
  // A share under epsilon is finer than times across the span can be written.
  shortest = max(shortest_fade_time(record) / span, F64.epsilon())
  fitted_count = entries.count(entry => starts.any(start => start.kind == entry.kind))
  spacing = scan_spacing(entries.size, fitted_count)

  var fits = copy starts
  best = peak.highest(shortest.ln(), 0.0, spacing, log_share => {
    fits = trial.refit(record, fits, span * log_share.exp())
    height_of(fits)
  })

  trial.refit(record, fits, span * best.exp())
}

// Each fade time in a scan is about twice the last. A few events can make low peaks that lie close
// together, and they cost little, so their scan goes up by a tenth. So does that of a rare kind
// that's fitted alone.
fn scan_spacing(event_count: Size, fitted_count: Size) -> F64 {
  claim 0.0 < result <= 0.7

  if event_count < 1000 or fitted_count < 100 { 0.1 } else { 0.7 }
}

// The likelihood is flat wherever nothing triggers anything, which would hide a narrow peak from
// the scan. Taking off the shortfall makes it slope toward one there, and alters it nowhere else.
fn height_of(fits: [KindFit]) -> F64 {
  shortfall = fits.map(found => found.shortfall).min() else panic("a fit has at least one kind")
  math.sum_of(fits, found => found.log_likelihood) - shortfall
}

// A fade time is a mean delay, so one that's shorter than every delay is never the likeliest. But
// an outage hides the short delays from an event before it. The scan then goes down to where every
// boost is negligible by the next event.
fn shortest_fade_time(record: Record) -> F64 {
  Record { watch, timeline, .. } = record
  gap = min(timeline.shortest_gap(), watch.span())
  if watch.resumes_after(timeline.entries[0].time) { gap / -trial.negligible.ln() } else { gap }
}

fn model_of(kinds: [Text], shifts: [Text], fits: [KindFit]) -> Model fails Problem {
  claim if succeeds {
    result.kinds == kinds and result.shifts == shifts and not result.has_unseen_fade
  }

  rates = fits.map(found => found.background_rates)
  strengths = List.filled_by(kinds.size, source => fits.map(found => found.strengths[source]))
  if not (rates + strengths).join([]).all(number => number.is_finite()) { fail :overflow }

  fade_times = fits.map(found => found.fade_time)
  if shifts.is_empty() { return Model(kinds, rates.join([]), strengths, fade_times) }
  Model.with_shifts(kinds, shifts, rates, strengths, fade_times)
}
