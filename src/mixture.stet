// Shares out one kind's events among their sources, in the way that makes them likeliest.
//
// Each event has a row, which has the density of each source's events at that time. If `counts` has
// the number of events that each source is expected to make, then the log likelihood is
//
//     sum(ln(row * counts)) - sum(counts)
//
// That's concave, so Newton's method finds the one top.

import math
import ./problem { Problem }
import ./quadratic { Quadratic }

// The rows lie end to end. The first source is the background, whose density is always 1.
pub data Densities { source_count: Size where it > 0, cells: List<F64> }

// The search ends when a step promises less than this much log likelihood for each event.
const tolerance = 1e-11

// Each step may only double or halve a rate, and this is enough to cross the whole range of floats.
const max_steps = 2500

// This much extra curvature keeps a step finite when the events can't tell two sources apart.
const ridge = 1e-9

fn Densities.event_count(self) -> Size { @cells.size / @source_count }

fn Densities.row(self, event: Int) -> [F64] { @cells.chunk(event, @source_count) }

pub fn Densities.log_likelihood(self, counts: [F64]) -> F64 {
  var total = -math.sum(counts)
  for event in 0..@event_count() { total += math.dot(@row(event), counts).ln() }
  total
}

// How far the best source is from being worth adding to the background, from 0 to 1. It's above 0
// only if the background alone is the likeliest explanation.
pub fn Densities.shortfall(self) -> F64 {
  var totals = List.filled(@source_count, 0.0)
  for event in 0..@event_count() { add_scaled(edit totals, @row(event), 1.0) }

  var shortfall = 1.0
  for total in totals[1..] {
    shortfall = min(shortfall, 1.0 - total / F64(@event_count()))
  }

  max(shortfall, 0.0)
}

// Starts from a guess, which only affects how long it takes.
pub fn Densities.likeliest_counts(self, guess: [F64]) -> List<F64> fails Problem {
  require guess.size == @source_count, @event_count() > 0

  // Some background keeps every event possible at the start.
  var counts = copy guess
  counts[0] = max(counts[0], 1.0)

  for _ in 0..max_steps {
    nearby = @expand_around(counts)
    step = nearby.maximize(counts.map(count => -count)) else fail :no_convergence
    length = @safe_length(counts, step)
    for source, change in step { counts[source] += length * change }
    if math.dot(nearby.slope, step) < tolerance * F64(@event_count()) { return counts }
  }

  fail :no_convergence
}

// The second-order expansion of the log likelihood.
simd fn Densities.expand_around(self, counts: [F64]) -> Quadratic fails Problem {
  var slope = List.filled(@source_count, -1.0), shares = List.filled(@source_count, 0.0)
  var curvature = List.filled(@source_count, List.filled(@source_count, 0.0))
  for event in 0..@event_count() {
    row = @row(event)
    per_rate = 1.0 / math.dot(row, counts)
    for i, density in row { shares[i] = density * per_rate }
    for i, share in shares {
      if share == 0.0 { continue }
      slope[i] += share
      add_scaled(edit curvature[i][..i + 1], shares[..i + 1], share)
    }
  }

  for i in 0..@source_count {
    if not curvature[i][i].is_finite() { fail :overflow }
    curvature[i][i] += ridge * (curvature[i][i] + 1.0 / F64(@event_count()))
    for j in 0..i { curvature[j][i] = curvature[i][j] }
  }

  Quadratic { slope, curvature }
}

inline fn add_scaled(edit totals: [F64], items: [F64], scale: F64) {
  require totals.size == items.size

  for i in 0..totals.size { totals[i] += scale * items[i] }
}

// The share of a Newton step that leaves every event at least half of its rate. For r >= -1/2,
// ln(1 + r) >= r - 0.78 r^2, so such a step always gains, and needs no line search.
fn Densities.safe_length(self, counts: [F64], step: [F64]) -> F64 {
  var length = 1.0
  for event in 0..@event_count() {
    room = 0.5 * math.dot(@row(event), counts)
    drop = -math.dot(@row(event), step)
    if length * drop > room { length = room / drop }
  }

  length
}
