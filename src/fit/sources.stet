// The sources of a kind's events. Each shift's background is one, and so is each trigger, which is
// a kind that may set the events off.

import math

// A number for each source. Backgrounds are in the order of the shifts, and triggers in that of the
// kinds.
pub data BySource { backgrounds: List<F64>, triggers: List<F64> }

pub fn BySource.size(self) -> Int { @backgrounds.size + @triggers.size }

pub fn BySource.total(self) -> F64 { math.sum(@backgrounds + @triggers) }

pub fn BySource.negated(self) -> BySource {
  BySource {
    backgrounds: @backgrounds.map(number => -number),
    triggers: @triggers.map(number => -number),
  }
}

pub fn BySource.add_scaled(edit self, other: BySource, scale: F64) {
  add_scaled(edit @backgrounds, other.backgrounds, scale)
  add_scaled(edit @triggers, other.triggers, scale)
}

pub inline fn add_scaled(edit totals: [F64], items: [F64], scale: F64) {
  require totals.size == items.size

  for i in 0..totals.size { totals[i] += scale * items[i] }
}
