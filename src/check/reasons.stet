// The reasons for which the check can fail a kind whose events are all possible.

import math
import ../input { Record }
import ../model { Model }
import ../problem { Problem }
import ./arrivals { arrivals_of }
import ./parts
import ./rescaling { Rescaled, rescale }
import ./shifts
import ./statistics { count_p_value, distance_from_exponential, distance_p_value, silence_p_value }
import ./tally { Tally, scan_p_value, shifts_p_value }
import ./windows { Windows }

// A backstop catches a gross miss that the other reasons can't show. Its p-value is multiplied by
// `backstop_factor`, so that it adds little to how often a right model fails.
table Reason        | is_backstop: Bool {
  distance          | false
  final_silence     | false
  after_other_kinds | false
  count_in_a_part   | false
  longest_gap       | true
  total_count       | true
  after_own_events  | true
  count_in_a_shift  | true
}

const backstop_factor = 100.0

// All that's measured of one kind.
pub data Evidence {
  clock: Rescaled,
  distance: F64,
  expected_count: F64,
  windows: Windows,
  parts: List<Tally>,
  shifts: List<Tally>,
}

pub fn Evidence.new(model: Model, record: Record, slice_starts: [F64], kind: Size) -> Evidence
    fails Problem {
  claim succeeds or fails :overflow

  clock = rescale(model, record, slice_starts, kind)
  expected_count = math.sum(clock.gaps) + clock.final_silence
  if not expected_count.is_finite() { fail :overflow }

  arrivals = arrivals_of(model, record, kind)
  Evidence {
    distance: distance_from_exponential(clock.gaps),
    expected_count,
    windows: windows.after_each_kind(record.timeline, kind, arrivals, clock.at_entries),
    parts: parts.tallies(arrivals, slice_starts, clock.at_slices),
    shifts: shifts.tallies(model, record, kind, arrivals, clock.by_shift),
    clock,
  }
}

// The smallest p-value that any reason gives.
pub fn Evidence.p_value(self) -> F64 {
  var smallest = 1.0
  for reason in Reason.all {
    factor = if reason.is_backstop { backstop_factor } else { 1.0 }
    smallest = min(smallest, factor * @p_value_for(reason))
  }

  smallest
}

fn Evidence.p_value_for(self, reason: Reason) -> F64 {
  count = @clock.gaps.size
  match reason {
    // The gaps should be exponential. Each other reason is for something that this can't show.
    :distance => distance_p_value(@distance, count)

    // A kind may stop early, or never come at all.
    :final_silence => silence_p_value(@clock.final_silence, count)

    // A rare kind's gaps hardly depend on what it follows, or how soon.
    :after_other_kinds => scan_p_value(@windows.others)

    // The gaps are pooled in no order, so a busy part of the period can make up for a quiet one.
    :count_in_a_part => scan_p_value(@parts)

    // One gap barely moves the distance, however long it is.
    :longest_gap => silence_p_value(@clock.gaps.max() else 0.0, count)

    // A few gaps can't make the distance's p-value small, however wrong they all are.
    :total_count => count_p_value(count, @expected_count)

    // A common kind's bursts are too few of its gaps to move the distance. This is a backstop
    // because rounded times can leave no ties by chance, and then seem to have too few short gaps.
    :after_own_events => scan_p_value(@windows.own)

    // A quiet shift takes almost no time on the rescaled clock.
    :count_in_a_shift => shifts_p_value(@shifts)
  }
}
