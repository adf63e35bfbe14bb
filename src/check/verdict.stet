// Checks a model against some events, and gives a p-value for each kind and for all of them.

import math
import parallel
import ../calendar { Calendar }
import ../input { Record }
import ../model { Model }
import ../problem { Problem }
import ../timeline { Event, Period }
import ./arrivals { arrivals_of }
import ./parts
import ./rescaling { rescale }
import ./shifts
import ./statistics {
  bonferroni, count_p_value, distance_from_exponential, distance_p_value, silence_p_value,
}
import ./tally { scan_p_value, shifts_p_value }
import ./windows

// A backstop catches a gross miss that the distance can't show. Its p-value is multiplied by this,
// so that it adds little to how often a right model fails.
const backstop_factor = 100.0

pub data KindCheck {
  kind: Text,

  // The rescaled time before each event of this kind, since the last one or the period's start.
  gaps: List<F64>,

  // The rescaled time that's left after the last event.
  final_silence: F64,

  // The Kolmogorov-Smirnov distance from the gaps to the exponential distribution.
  distance: F64,

  // About how often a right model would look this wrong, by its distance, a silence, its count
  // over all or part of the time or in a shift, or its timing after any kind. It's 0 if an event
  // came when this kind's rate was 0.
  p_value: F64,
}

pub data Check {
  // In the order of the model's kinds.
  by_kind: List<KindCheck>,

  // The smallest p-value of any kind, corrected for the number of kinds.
  p_value: F64,
}

// The level is how often a right model may be failed by chance.
pub fn Check.passes(self, level: F64 = 0.05) -> Bool {
  require 0.0 < level < 1.0

  @p_value >= level
}

pub fn check(
  model: Model,
  events: [Event],
  period: Period,
  earlier: [Event],
  calendar: Calendar,
) -> Check fails Problem {
  claim if succeeds {
    every kind in 0..model.kinds.size {
      if rules_out(model, kind, events, earlier, calendar) { not (result.p_value > 0.0) }
    }
  }

  record = input.for_model(model, events, period, earlier, calendar)

  // Each entry has the shift that's in force, so its background rate is the one that the claim
  // means.
  prove every entry in record.timeline.entries {
    if lacks_background(model, entry.kind, entry.time, calendar) {
      model.rate_in(entry.kind, entry.shift) == 0.0
    }
  }

  slice_starts = parts.slice_starts(record.watch)
  by_kind =
    parallel.filled_by(model.kinds.size, kind => check_kind(model, record, slice_starts, kind))
  prove every kind, found in by_kind {
    if not is_first_possible(model, record, kind) { found.p_value == 0.0 }
  }

  prove every kind in 0..model.kinds.size {
    if rules_out(model, kind, events, earlier, calendar) {
      not is_first_possible(model, record, kind)
    }
  }

  Check { p_value: bonferroni(by_kind.map(each_kind => each_kind.p_value)), by_kind }
}

fn check_kind(model: Model, record: Record, slice_starts: [F64], kind: Size) -> KindCheck
    fails Problem {
  claim if succeeds and not is_first_possible(model, record, kind) { result.p_value == 0.0 }
  claim succeeds or fails :overflow

  clock = rescale(model, record, slice_starts, kind)
  (gaps, final_silence) = (clock.gaps, clock.final_silence)
  expected = math.sum(gaps) + final_silence
  if not expected.is_finite() { fail :overflow }

  // The gaps alone would miss a kind that stops early, or never comes at all.
  distance = distance_from_exponential(gaps)
  usual = min(distance_p_value(distance, gaps.size), silence_p_value(final_silence, gaps.size))

  // One gap barely moves the distance, however long it is. And a few gaps can't make its p-value
  // small, however wrong they all are.
  longest_gap = gaps.max() else 0.0
  var backstop = min(silence_p_value(longest_gap, gaps.size), count_p_value(gaps.size, expected))

  // A rare kind's gaps hardly depend on what it follows, or how soon.
  arrivals = arrivals_of(model, record, kind)
  soon = windows.after_each_kind(record.timeline, kind, arrivals, clock.at_entries)
  timing = scan_p_value(soon.others)

  // A common kind's bursts are too few of its gaps to move the distance. This is a backstop because
  // rounded times can leave no ties by chance, and then seem to have too few short gaps.
  backstop = min(backstop, scan_p_value(soon.own))

  // A quiet shift takes almost no time on the rescaled clock.
  in_shifts = shifts.tallies(model, record, kind, arrivals, clock.by_shift)
  backstop = min(backstop, shifts_p_value(in_shifts))

  // The gaps are pooled in no order, so a busy part of the period can make up for a quiet one.
  drift = scan_p_value(parts.tallies(arrivals, slice_starts, clock.at_slices))

  // On the rescaled clock, an event at a rate of 0 looks like any other.
  is_possible = is_first_possible(model, record, kind)
  smallest = min(min(usual, backstop_factor * backstop), min(timing, drift))
  p_value = if is_possible { smallest } else { 0.0 }
  KindCheck { kind: model.kinds[kind], gaps, final_silence, distance, p_value }
}

// Whether a kind's first event with no background rate, if it has one, came at a rate above 0. Then
// so did the rest, since a boost never fades to 0. This looks for a source, because a rate that's
// computed can underflow.
fn is_first_possible(model: Model, record: Record, kind: Size) -> Bool {
  first = record.timeline.entries.first_where(entry => {
    entry.kind == kind and model.rate_in(kind, entry.shift) == 0.0
  }) else return true

  record.earlier.any(mark => model.strengths[mark.kind][kind] > 0.0)
    or record.timeline.entries.any(entry => {
      entry.time < first.time and model.strengths[entry.kind][kind] > 0.0
    })
}

// Whether an event of this kind came with no background rate, and nothing before it to boost it.
pub spec fn rules_out(
  model: Model,
  kind: Int,
  events: [Event],
  earlier: [Event],
  calendar: Calendar,
) -> Bool {
  any event in events {
    event.kind == model.kinds[kind]
      and lacks_background(model, kind, event.time, calendar)
      and every source, name in model.kinds {
        if model.strengths[source][kind] > 0.0 {
          (every other in earlier { other.kind != name })
            and every other in events { other.kind != name or other.time >= event.time }
        }
      }
  }
}

spec fn lacks_background(model: Model, kind: Int, time: F64, calendar: Calendar) -> Bool {
  if model.shifts.is_empty() { return model.background_rates[kind] == 0.0 }

  any shift, name in model.shifts {
    calendar.is_in_force(name, time) and model.shift_rates[kind][shift] == 0.0
  }
}
