// Finds the likeliest rates and strengths for one fade time. Each target kind is a problem of its
// own, since the likelihood is a product over them.

import math
import parallel
import ../input { Record }
import ../problem { Problem }
import ../timeline { Timeline }
import ../watch { Watch }
import ./mixture { Densities, Mixture }
import ./sources { BySource }

pub data KindFit {
  kind: Size,
  fade_time: F64,

  // One for each shift.
  background_rates: List<F64>,

  // How strongly each kind triggers this one.
  strengths: List<F64>,

  // How many of its events each source explains.
  counts: BySource,

  // This leaves out a term that no parameter changes.
  log_likelihood: F64,

  // If every strength is 0, how far the best trigger is from getting one.
  shortfall: F64 = 0.0,
}

// A boost under this share of its first size is dropped. It can't show beside the background, and
// arithmetic near underflow is slow.
pub const negligible = 1e-100

// A place to start from, in which nothing triggers anything.
pub fn untriggered(record: Record, kind: Size) -> KindFit {
  Record { watch, timeline, .. } = record
  var counts = List.filled(watch.lengths.size, 0.0)
  for entry in timeline.entries {
    if entry.kind == kind { counts[entry.shift] += 1.0 }
  }

  strengths = List.filled(timeline.kind_count, 0.0)
  KindFit {
    kind,
    fade_time: watch.span(),
    background_rates: rates_of(counts, watch),
    strengths,
    log_likelihood: math.sum_of(counts, count => if count > 0.0 {
      count * count.ln() - count
    } else {
      0.0
    }),
    counts: BySource { backgrounds: counts, triggers: strengths },
  }
}

fn rates_of(counts: [F64], watch: Watch) -> List<F64> {
  List.filled_by(watch.lengths.size, shift => counts[shift] / watch.lengths[shift])
}

// Fits some kinds again with another fade time. It's quickest if that's near their last one.
pub fn refit(record: Record, fits: [KindFit], fade_time: F64) -> List<KindFit> fails Problem {
  Record { watch, timeline, .. } = record
  exposures = exposures_of(timeline, watch, fade_time)

  // A kind with no exposure had no time to trigger anything.
  per_exposure = exposures.map(exposure => if exposure > 0.0 { 1.0 / exposure } else { 0.0 })

  // A shift's densities are scaled by its length, which makes that of its background 1.
  scales = watch.lengths.map(length => per_exposure.map(share => length / fade_time * share))

  parallel.map(fits, last => {
    densities = densities_of(timeline, last.kind, fade_time, scales)
    counts = densities.likeliest_counts(last.counts)
    KindFit {
      kind: last.kind,
      fade_time,
      background_rates: rates_of(counts.backgrounds, watch),
      strengths: List.filled_by(
        exposures.size,
        trigger => counts.triggers[trigger] * per_exposure[trigger],
      ),
      log_likelihood: densities.log_likelihood(counts),
      shortfall: densities.shortfall(),
      counts,
    }
  })
}

// Counts the events of each kind, each by the share of its follow-ons that would be seen.
//
// A kind gets none if it only came where an outage starts or the period ends. Only the tail of its
// boost could be seen, and ever shorter fade times would explain an outage's end ever better.
fn exposures_of(timeline: Timeline, watch: Watch, fade_time: F64) -> List<F64> {
  var exposures = List.filled(timeline.kind_count, 0.0)
  watch.each_seen_share(timeline.entries, fade_time, (entry, share) => {
    exposures[entry.kind] += share
  })

  List.filled_by(exposures.size, kind => {
    is_exposed =
      timeline.entries.any(entry => entry.kind == kind and watch.goes_on_from(entry.time))
    if is_exposed { exposures[kind] } else { 0.0 }
  })
}

fn densities_of(timeline: Timeline, target: Size, fade_time: F64, scales: [List<F64>]) -> Mixture {
  entries = timeline.entries

  // `boosts` has the faded total of each kind's events among the first `earlier_count`.
  var boosts = List.filled(timeline.kind_count, 0.0), earlier_count = 0, now = entries[0].time
  var by_shift = List.filled(scales.size, Densities { trigger_count: timeline.kind_count })
  for entry in entries {
    if entry.kind != target { continue }

    kept = ((now - entry.time) / fade_time).exp()
    for edit boost in boosts { boost *= kept }
    now = entry.time

    while entries[earlier_count].time < now {
      earlier = entries[earlier_count]
      boosts[earlier.kind] += ((earlier.time - now) / fade_time).exp()
      earlier_count += 1
    }

    own_scales = scales[entry.shift]
    by_shift[entry.shift].add_row(trigger => {
      if boosts[trigger] < negligible { boosts[trigger] = 0.0 }
      boosts[trigger] * own_scales[trigger]
    })
  }

  Mixture { by_shift }
}
