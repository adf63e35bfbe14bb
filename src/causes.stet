// Finds each event's likeliest source. The chance of a source is its share of the rate at which the
// event came.

import ./boosts
import ./intensity
import ./model { Model }
import ./problem { Problem }
import ./timeline { Entry, Event, Timeline }

pub data Cause {
  // The parent's position in the caller's list of events, or none for a background event.
  parent: Size?,

  // The chance that this is the event's true source.
  probability: F64,

  // The chance that the event arrived by itself, whatever its likeliest source is.
  background_probability: F64,
}

pub fn Cause.is_background(self) -> Bool { @parent is none }

// Returns the causes in the caller's order.
pub fn find(model: Model, timeline: Timeline) -> List<Cause> fails Problem {
  require timeline.kind_count == model.kinds.size

  spec entries = timeline.entries

  claim if succeeds { result.size == entries.size }
  claim if succeeds {
    every entry in entries { is_explained(model, entries, entry, result[entry.event]) }
  }

  log_rates = intensity.log_rates_at_entries(model, timeline)
  parents = likeliest_parents(model, timeline)
  unset = Cause { parent: none, probability: 0.0, background_probability: 0.0 }
  var causes = List.filled(timeline.entries.size, unset)
  for at, entry in timeline.entries {
    causes[entry.event] = weigh(model, entry, parents[at], log_rates[at])
  }

  causes
}

fn weigh(model: Model, entry: Entry, parent: Entry?, log_rate: F64) -> Cause {
  claim result.parent == parent?.event

  // The rate was rounded along another path, and could be a hair under one of its own parts.
  part = log_rate_from(model, parent, entry)
  whole = max(log_rate, part)

  // Nothing explains this event, and it would be background at any background rate above 0.
  if whole == -F64.infinity() {
    return Cause { parent: parent?.event, probability: 1.0, background_probability: 1.0 }
  }

  Cause {
    parent: parent?.event,
    probability: (part - whole).exp(),
    background_probability: (log_rate_from(model, none, entry) - whole).exp(),
  }
}

// Boosts only fade, so the latest event of a kind is a likelier parent than any before it.
fn likeliest_parents(model: Model, timeline: Timeline) -> List<Entry?> {
  require timeline.kind_count == model.kinds.size

  spec entries = timeline.entries

  claim result.size == entries.size
  claim every at, parent in result { is_likeliest(model, entries, entries[at], parent) }

  var parents = List<Entry?>()
  var latest = List<Entry?>.filled(model.kinds.size, none), earlier_count = 0
  for at, entry in timeline.entries {
    invariant parents.size == at and 0 <= earlier_count <= at
    invariant holds_latest(latest, entries, earlier_count) and latest.size == model.kinds.size
    invariant if at < entries.size {
      every seen in 0..earlier_count { entries[seen].time < entries[at].time }
    }

    while timeline.entries[earlier_count].time < entry.time {
      decreases at - earlier_count

      earlier = timeline.entries[earlier_count]
      latest[earlier.kind] = earlier
      earlier_count += 1
    }

    parent = strongest(model, latest, entry)
    prove every seen, rival in entries {
      if rival.time < entry.time { not beats(model, entry, rival, parent) }
    } by {
      prove seen < earlier_count
      if latest[rival.kind] is some(last) { older_is_weaker(model, entry, rival, last) }
    }

    parents.push(parent)
  }

  parents
}

// Returns the candidate with the largest boost, or none if no boost is above the background rate.
fn strongest(model: Model, candidates: [Entry?], entry: Entry) -> Entry? {
  proved require every kind, slot in candidates {
    if slot is some(candidate) { candidate.kind == kind }
  }

  claim if result is not none {
    candidates.any(candidate => identical(candidate, result))
      and log_rate_from(model, result, entry) > log_rate_from(model, none, entry)
  }

  claim every candidate in candidates {
    not (log_rate_from(model, candidate, entry) > log_rate_from(model, result, entry))
  }

  // The first of several equal candidates wins.
  claim if result is some(chosen) {
    every kind, candidate in candidates {
      if kind < chosen.kind {
        not (log_rate_from(model, candidate, entry) >= log_rate_from(model, result, entry))
      }
    }
  }

  var best: Entry? = none, best_rate = log_rate_from(model, none, entry)
  for at, candidate in candidates {
    invariant every kind in 0..at {
      not (log_rate_from(model, candidates[kind], entry) > best_rate)
    }

    invariant identical(best_rate, log_rate_from(model, best, entry))

    rate = log_rate_from(model, candidate, entry)
    if rate > best_rate { (best, best_rate) = (candidate, rate) }
  }

  best
}

// The logarithm of the part of an entry's rate that comes from a parent, or with none, from the
// background.
fn log_rate_from(model: Model, parent: Entry?, entry: Entry) -> F64 {
  source = parent else return model.rate_in(entry.kind, entry.shift).ln()
  strength = model.strengths[source.kind][entry.kind]
  boosts.log_boost(strength, model.fade_times[entry.kind], entry.time - source.time)
}

pub spec fn parents_are_earlier(causes: [Cause], events: [Event]) -> Bool {
  causes.size == events.size and every event, cause in causes {
    if cause.parent is some(parent) {
      parent < events.size and events[parent].time < events[event].time
    }
  }
}

pub spec fn is_explained(model: Model, entries: [Entry], entry: Entry, cause: Cause) -> Bool {
  match cause.parent {
    none => is_likeliest(model, entries, entry, none)
    some(event) => any parent in entries {
      parent.event == event and is_likeliest(model, entries, entry, parent)
    }
  }
}

// No earlier event is likelier than the source that was chosen. A parent is strictly earlier, is
// likelier than the background, and wins any tie with another event.
spec fn is_likeliest(model: Model, entries: [Entry], entry: Entry, parent: Entry?) -> Bool {
  (if parent is some(source) {
    entries.any(other => identical(other, source))
      and source.time < entry.time
      and log_rate_from(model, parent, entry) > log_rate_from(model, none, entry)
  })
    and every rival in entries {
      if rival.time < entry.time { not beats(model, entry, rival, parent) }
    }
}

// A tie goes to the background, then to the kind that's first in the model, and then to the event
// that's last in time and in the caller's list.
spec fn beats(model: Model, entry: Entry, rival: Entry, parent: Entry?) -> Bool {
  log_rate_from(model, rival, entry) > log_rate_from(model, parent, entry)
    or (parent is some(source)
      and log_rate_from(model, rival, entry) == log_rate_from(model, parent, entry)
      and (rival.kind < source.kind or (rival.kind == source.kind and source.precedes(rival))))
}

// Whether `latest` has the last entry of each kind among the first `count`, and no others.
spec fn holds_latest(latest: [Entry?], entries: [Entry], count: Int) -> Bool {
  0 <= count <= entries.size
    and (every kind, slot in latest {
      if slot is some(entry) {
        entry.kind == kind and any at in 0..count { identical(entries[at], entry) }
      }
    })
    and every at in 0..count {
      entries[at].kind < latest.size
        and latest[entries[at].kind] is some(last)
        and entries[at].time <= last.time
        and not last.precedes(entries[at])
    }
}

// This is why only the latest event of each kind has to be a candidate.
proof fn older_is_weaker(model: Model, entry: Entry, older: Entry, newer: Entry) {
  require older.kind == newer.kind, older.kind < model.kinds.size, entry.kind < model.kinds.size
  require older.time <= newer.time < entry.time
  require older.time.is_finite(), newer.time.is_finite(), entry.time.is_finite()

  claim log_rate_from(model, older, entry) <= log_rate_from(model, newer, entry)
    or log_rate_from(model, older, entry).is_nan()

  boosts.boosts_only_fade(
    model.strengths[older.kind][entry.kind],
    model.fade_times[entry.kind],
    entry.time - newer.time,
    entry.time - older.time,
  )
}
