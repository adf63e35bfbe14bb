// The p-values of gaps, silences and counts. None of this knows about models or events.

pub fn distance_from_exponential(gaps: [F64]) -> F64 {
  var distance = 0.0
  for rank, gap in gaps.sorted() {
    share = -(-gap).expm1()
    below = share - F64(rank) / F64(gaps.size)
    above = F64(rank + 1) / F64(gaps.size) - share
    distance = max(distance, max(below, above))
  }

  distance
}

// This uses Stephens' correction (1970) for a small sample.
pub fn distance_p_value(distance: F64, count: Size) -> F64 {
  if count == 0 { return 1.0 }

  root = F64(count).sqrt()
  kolmogorov_tail((root + 0.12 + 0.11 / root) * distance)
}

fn kolmogorov_tail(x: F64) -> F64 {
  // Below this, the tail is within 1e-12 of 1, and the series would need more terms.
  if x < 0.2 { return 1.0 }

  var tail = 0.0
  for term in reverse 1..25 { tail = (-2.0 * (F64(term) * x).powi(2)).exp() - tail }
  2.0 * tail
}

// A bound on the chance that any of the silences around some events is this long. That suits the
// final one too, since a period tends to end in one of its longer gaps.
pub fn silence_p_value(silence: F64, count: Size) -> F64 { F64(count + 1) * (-silence).exp() }

// Chernoff's bound on the chance that a Poisson count is this far above, or this far below, what's
// expected.
pub fn count_p_value(count: Size, expected: F64) -> F64 {
  if count == 0 { return (-expected).exp() }

  seen = F64(count)
  (seen - expected + seen * (expected / seen).ln()).exp()
}

// Combines p-values, whether or not they're independent.
pub fn bonferroni(p_values: [F64]) -> F64 {
  claim if p_values.has(0.0) { not (result > 0.0) }

  var combined = 1.0
  for p_value in p_values { combined = min(combined, p_value * F64(p_values.size)) }
  combined
}
