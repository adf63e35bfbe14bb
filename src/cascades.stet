// Decides whether a process grows without limit, and how large its cascades are if it doesn't.

import ./model { Model }

// Rounding could put a branching ratio of exactly 1 on either side of 1, so a ratio this close to
// it counts as 1.
const critical_ratio = 0.999_999_999

// Rounding leaves a size far closer than this share to the sum of its parts.
const tolerance = 1e-10

const smallest_float = 5e-324

// The reasons for which a model gets no cascade sizes.
pub type Withheld = grows_without_limit | not_seen_to_fade

Withheld is Shown {
  fn text(self) -> Text {
    match self {
      :grows_without_limit => "the process grows without limit"
      :not_seen_to_fade => "a boost wasn't seen to fade within the period"
    }
  }
}

// Returns the spectral radius of the strengths.
pub fn branching_ratio(model: Model) -> F64 {
  // Floats that aren't negative are in the same order as their bits, so this search is exact.
  var low = F64(0).bits(), high = F64.infinity().bits()
  while high - low > 1 {
    middle = low + (high - low) / 2
    if discounted_sizes(model, F64.from_bits(middle)) is none {
      low = middle
    } else {
      high = middle
    }
  }

  F64.from_bits(low)
}

pub fn why_withheld(model: Model) -> Withheld? {
  if not (branching_ratio(model) < critical_ratio) { return :grows_without_limit }
  if model.has_unseen_fade { return :not_seen_to_fade }
  none
}

pub fn cascade_sizes(model: Model) -> List<F64>? {
  claim (result is not none) == (why_withheld(model) is none)
  claim if result is some(sizes) {
    branching_ratio(model) < 1.0 and sizes.size == model.kinds.size and adds_up(model, sizes)
  }

  if why_withheld(model) is not none { return none }
  sizes = discounted_sizes(model, 1.0) else panic("1 is above the branching ratio")
  if not adds_up(model, sizes) { panic("the elimination solves its equations") }
  sizes
}

// Whether each cascade is its first event and the cascades of that event's follow-ons. A process
// whose branching ratio is above 1 + tolerance has no finite sizes that are, so this stops a slip
// in the elimination, which the ratio would share.
pub fn adds_up(model: Model, sizes: [F64]) -> Bool {
  if sizes.size != model.kinds.size or not sizes.all(size => size >= 1.0) { return false }
  if sizes.has(F64.infinity()) { return true }

  for source, size in sizes {
    // Shares are added, since the sum itself could overflow.
    var total = 1.0 / size
    for target, strength in model.strengths[source] { total += strength * (sizes[target] / size) }
    if not total.is_near(1.0, tolerance) { return false }
  }

  true
}

// Solves `discount * sizes = 1 + strengths * sizes` by Gaussian elimination, or returns none if the
// discount isn't above the spectral radius, which is exactly when some pivot isn't positive. Only
// the pivots involve a subtraction, so this is accurate without exchanging rows.
fn discounted_sizes(model: Model, discount: F64) -> List<F64>? {
  claim if result is some(found) { found.size == model.kinds.size }

  count = model.kinds.size
  var rows = copy model.strengths, sizes = List.filled(count, 1.0)
  for kind in 0..count {
    pivot = discount - rows[kind][kind]
    if not (pivot > 0.0) { return none }

    for source in kind + 1..count {
      visits = product(rows[source][kind], 1.0 / pivot)
      for target in kind + 1..count { rows[source][target] += product(visits, rows[kind][target]) }
      sizes[source] += product(visits, sizes[kind])
    }
  }

  for kind in reverse 0..count {
    for target in kind + 1..count { sizes[kind] += product(rows[kind][target], sizes[target]) }
    sizes[kind] /= discount - rows[kind][kind]
  }

  sizes
}

// A product that is 0 only if a factor is, so that underflow can't hide a cycle of triggers, and
// overflow can't invent one. Underflow is rounded up by the least that it can be, since the product
// may later be multiplied by a huge size.
fn product(a: F64, b: F64) -> F64 {
  if a == 0.0 or b == 0.0 { return 0.0 }
  rounded = a * b
  if rounded < F64.smallest_normal() { rounded + smallest_float } else { rounded }
}
