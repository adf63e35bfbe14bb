// Shares out one kind's events among their sources, in the way that makes them likeliest.
//
// Each event has a row, which has the density of each source's events at that time. If `counts` has
// the number of events that each source is expected to make, then the log likelihood is
//
//     sum(ln(row * counts)) - sum(counts)
//
// That's concave, so Newton's method finds the one top.
//
// Each shift's background is a source of its own. An event's row only has the one for its shift, so
// that more shifts don't make the rows longer.

import math
import ../problem { Problem }
import ./quadratic { Background, Quadratic }

// The rows lie end to end. The first source is the background, whose density is always 1.
pub data Densities { source_count: Size where it > 0, cells: List<F64> }

// The rows of each shift. Its counts have each shift's background, and then the other sources.
pub data Mixture { by_shift: List<Densities> where it.size > 0 }

// The search ends when a step promises less than this much log likelihood for each event.
const tolerance = 1e-11

// Each step may only double or halve a rate, and this is enough to cross the whole range of floats.
const max_steps = 2500

// This much extra curvature keeps a step finite when the events can't tell two sources apart.
const ridge = 1e-9

fn Densities.event_count(self) -> Size { @cells.size / @source_count }

fn Densities.row(self, event: Int) -> [F64] { @cells.chunk(event, @source_count) }

fn Mixture.event_count(self) -> Int { @by_shift.sum(rows => rows.event_count()) }

// How many sources there are besides the backgrounds.
fn Mixture.trigger_count(self) -> Int { @by_shift[0].source_count - 1 }

// Of a number for each source, those that go with one shift's rows.
fn Mixture.for_shift(self, shift: Size, numbers: [F64]) -> List<F64> {
  [numbers[shift]] + numbers[@by_shift.size..]
}

pub fn Mixture.log_likelihood(self, counts: [F64]) -> F64 {
  var total = -math.sum(counts)
  for shift, rows in @by_shift {
    own_counts = @for_shift(shift, counts)
    for event in 0..rows.event_count() { total += math.dot(rows.row(event), own_counts).ln() }
  }

  total
}

// How far the best source is from being worth adding to the background, from 0 to 1. It's above 0
// only if the background alone is the likeliest explanation.
pub fn Mixture.shortfall(self) -> F64 {
  var gains = List.filled(@trigger_count(), 0.0)
  for rows in @by_shift {
    if rows.event_count() == 0 { continue }

    var totals = List.filled(rows.source_count, 0.0)
    for event in 0..rows.event_count() { add_scaled(edit totals, rows.row(event), 1.0) }
    for source, total in totals[1..] { gains[source] += total / F64(rows.event_count()) }
  }

  var shortfall = 1.0
  for gain in gains { shortfall = min(shortfall, 1.0 - gain) }
  max(shortfall, 0.0)
}

// Starts from a guess, which only affects how long it takes.
pub fn Mixture.likeliest_counts(self, guess: [F64]) -> List<F64> fails Problem {
  require guess.size == @by_shift.size + @trigger_count(), @event_count() > 0

  // Some background keeps every event possible at the start.
  var counts = copy guess
  for shift, rows in @by_shift {
    if rows.event_count() > 0 { counts[shift] = max(counts[shift], 1.0) }
  }

  for _ in 0..max_steps {
    nearby = @expand_around(counts)
    step = nearby.maximize(counts.map(count => -count)) else fail :no_convergence
    length = @safe_length(counts, step)
    for source, change in step { counts[source] += length * change }
    if nearby.promise(step) < tolerance * F64(@event_count()) { return counts }
  }

  fail :no_convergence
}

// The second-order expansion of the log likelihood.
fn Mixture.expand_around(self, counts: [F64]) -> Quadratic fails Problem {
  count = @trigger_count()
  var slope = List.filled(count, -1.0), curvature = List.filled(count, List.filled(count, 0.0))
  var backgrounds = List<Background>()
  for shift, rows in @by_shift {
    backgrounds.push(rows.add_expansion(@for_shift(shift, counts), edit slope, edit curvature))
  }

  event_count = F64(@event_count())
  for edit background in backgrounds {
    background.curvature = with_ridge(background.curvature, event_count)
  }

  for i in 0..count {
    curvature[i][i] = with_ridge(curvature[i][i], event_count)
    for j in 0..i { curvature[j][i] = curvature[i][j] }
  }

  Quadratic { slope, curvature, backgrounds }
}

fn with_ridge(curvature: F64, event_count: F64) -> F64 fails Problem {
  if not curvature.is_finite() { fail :overflow }
  curvature + ridge * (curvature + 1.0 / event_count)
}

// Adds the rows' slope for the other sources, and the lower half of their curvature. Returns the
// terms for the rows' own background.
simd fn Densities.add_expansion(
  self,
  counts: [F64],
  edit slope: [F64],
  edit curvature: [List<F64>],
) -> Background {
  require counts.size == @source_count,
    slope.size == @source_count - 1,
    curvature.size == slope.size

  var shares = List.filled(slope.size, 0.0), coupling = List.filled(slope.size, 0.0)
  var own_slope = -1.0, own_curvature = 0.0
  for event in 0..@event_count() {
    row = @row(event)
    per_rate = 1.0 / math.dot(row, counts)
    own_slope += per_rate
    own_curvature += per_rate * per_rate
    for i, density in row[1..] { shares[i] = density * per_rate }
    for i, share in shares {
      if share == 0.0 { continue }
      slope[i] += share
      coupling[i] += share * per_rate
      add_scaled(edit curvature[i][..i + 1], shares[..i + 1], share)
    }
  }

  Background { slope: own_slope, curvature: own_curvature, coupling }
}

inline fn add_scaled(edit totals: [F64], items: [F64], scale: F64) {
  require totals.size == items.size

  for i in 0..totals.size { totals[i] += scale * items[i] }
}

// The share of a Newton step that leaves every event at least half of its rate. For r >= -1/2,
// ln(1 + r) >= r - 0.78 r^2, so such a step always gains, and needs no line search.
fn Mixture.safe_length(self, counts: [F64], step: [F64]) -> F64 {
  var length = 1.0
  for shift, rows in @by_shift {
    (own_counts, own_step) = (@for_shift(shift, counts), @for_shift(shift, step))
    for event in 0..rows.event_count() {
      room = 0.5 * math.dot(rows.row(event), own_counts)
      drop = -math.dot(rows.row(event), own_step)
      if length * drop > room { length = room / drop }
    }
  }

  length
}
