// A count of one kind's events in a window, a part or a shift, beside the number that's expected.

import ./statistics { count_p_value }

// Some events can't be placed for sure, so `fewest` is the count that could be too many, and `most`
// is the one that could be too few.
pub data Tally { expected: F64 = 0.0, fewest: Size = 0, most: Size = 0 }

pub fn Tally.add_events(edit self, other: Tally) {
  @fewest += other.fewest
  @most += other.most
}

// Judges windows or parts. The check picks those itself, on every scale, so some expect almost
// nothing. Each is taken to expect a hundredth of an event, or one near tie could fail a model.
pub fn scan_p_value(tallies: [Tally]) -> F64 { worst_p_value(tallies, least_expected: 0.01) }

// Judges shifts. The model itself says how quiet each one is, so one event is enough to fail it, as
// it is over the whole period.
pub fn shifts_p_value(tallies: [Tally]) -> F64 { worst_p_value(tallies, least_expected: 0.0) }

// Judges whether any tally has too many events, or too few, corrected for both tests of each.
inline fn worst_p_value(tallies: [Tally], least_expected: F64) -> F64 {
  var p_value = 1.0
  for tally in tallies {
    expected = max(tally.expected, least_expected)
    miss = max(F64(tally.fewest) - expected, expected - F64(tally.most))

    // Most misses are under two standard deviations, which can't show after the correction.
    if miss * miss.abs() <= 4.0 * expected { continue }

    count = if F64(tally.fewest) > expected { tally.fewest } else { tally.most }
    p_value = min(p_value, F64(2 * tallies.size) * count_p_value(count, expected))
  }

  p_value
}
