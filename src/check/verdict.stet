// Checks a model against some events, and gives a p-value for each kind and for all of them. A kind
// fails for an impossible event, or for one of the reasons in reasons.stet.

import parallel
import ../calendar { Calendar }
import ../input { Record }
import ../model { Model }
import ../problem { Problem }
import ../timeline { Event, Period }
import ./parts
import ./reasons { Evidence }
import ./statistics { bonferroni }

pub data KindCheck {
  kind: Text,

  // The rescaled time before each event of this kind, since the last one or the period's start.
  gaps: List<F64>,

  // The rescaled time that's left after the last event.
  final_silence: F64,

  // The Kolmogorov-Smirnov distance from the gaps to the exponential distribution.
  distance: F64,

  // About how often a right model would look this wrong, by its distance, a silence, its count
  // over all or part of the time or in a shift, or its timing after any kind. It's 0 if an event
  // came when this kind's rate was 0.
  p_value: F64,
}

pub data Check {
  // In the order of the model's kinds.
  by_kind: List<KindCheck>,

  // The smallest p-value of any kind, corrected for the number of kinds.
  p_value: F64,
}

// The level is how often a right model may be failed by chance.
pub fn Check.passes(self, level: F64 = 0.05) -> Bool {
  require 0.0 < level < 1.0

  @p_value >= level
}

pub fn check(
  model: Model,
  events: [Event],
  period: Period,
  earlier: [Event],
  calendar: Calendar,
) -> Check fails Problem {
  claim if succeeds {
    every kind in 0..model.kinds.size {
      if rules_out(model, kind, events, earlier, calendar) { not (result.p_value > 0.0) }
    }
  }

  record = input.for_model(model, events, period, earlier, calendar)

  // Each entry has the shift that's in force, so its background rate is the one that the claim
  // means.
  prove every entry in record.timeline.entries {
    if lacks_background(model, entry.kind, entry.time, calendar) {
      model.rate_in(entry.kind, entry.shift) == 0.0
    }
  }

  slice_starts = parts.slice_starts(record.watch)
  by_kind =
    parallel.filled_by(model.kinds.size, kind => check_kind(model, record, slice_starts, kind))
  prove every kind, found in by_kind {
    if not is_first_possible(model, record, kind) { found.p_value == 0.0 }
  }

  prove every kind in 0..model.kinds.size {
    if rules_out(model, kind, events, earlier, calendar) {
      not is_first_possible(model, record, kind)
    }
  }

  Check { p_value: bonferroni(by_kind.map(each_kind => each_kind.p_value)), by_kind }
}

fn check_kind(model: Model, record: Record, slice_starts: [F64], kind: Size) -> KindCheck
    fails Problem {
  claim if succeeds and not is_first_possible(model, record, kind) { result.p_value == 0.0 }
  claim succeeds or fails :overflow

  evidence = Evidence(model, record, slice_starts, kind)

  // On the rescaled clock, an event at a rate of 0 looks like any other.
  p_value = if is_first_possible(model, record, kind) { evidence.p_value() } else { 0.0 }
  KindCheck {
    kind: model.kinds[kind],
    gaps: take evidence.clock.gaps,
    final_silence: evidence.clock.final_silence,
    distance: evidence.distance,
    p_value,
  }
}

// Whether a kind's first event with no background rate, if it has one, came at a rate above 0. Then
// so did the rest, since a boost never fades to 0. This looks for a source, because a rate that's
// computed can underflow.
fn is_first_possible(model: Model, record: Record, kind: Size) -> Bool {
  first = record.timeline.entries.first_where(entry => {
    entry.kind == kind and model.rate_in(kind, entry.shift) == 0.0
  }) else return true

  record.earlier.any(mark => model.strengths[mark.kind][kind] > 0.0)
    or record.timeline.entries.any(entry => {
      entry.time < first.time and model.strengths[entry.kind][kind] > 0.0
    })
}

// Whether an event of this kind came with no background rate, and nothing before it to boost it.
pub spec fn rules_out(
  model: Model,
  kind: Int,
  events: [Event],
  earlier: [Event],
  calendar: Calendar,
) -> Bool {
  any event in events {
    event.kind == model.kinds[kind]
      and lacks_background(model, kind, event.time, calendar)
      and every source, name in model.kinds {
        if model.strengths[source][kind] > 0.0 {
          (every other in earlier { other.kind != name })
            and every other in events { other.kind != name or other.time >= event.time }
        }
      }
  }
}

spec fn lacks_background(model: Model, kind: Int, time: F64, calendar: Calendar) -> Bool {
  if model.shifts.is_empty() { return model.background_rates[kind] == 0.0 }

  any shift, name in model.shifts {
    calendar.is_in_force(name, time) and model.shift_rates[kind][shift] == 0.0
  }
}
