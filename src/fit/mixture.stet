// Shares out one kind's events among their sources, in the way that makes them likeliest.
//
// Each event has a row, which has the density of each source's events at that time. If `counts` has
// the number of events that each source is expected to make, then the log likelihood is
//
//     sum(ln(row * counts)) - sum(counts)
//
// That's concave, so Newton's method finds the one top.
//
// An event's row only has the background of its own shift, so that more shifts don't make the rows
// longer.

import math
import ../problem { Problem }
import ./quadratic { Background, Quadratic }
import ./sources { BySource, add_scaled }

// One shift's rows, end to end. A row has the background's density, which is always 1, and then
// each trigger's.
pub data Densities { trigger_count: Size, cells: List<F64> = [] }

pub data Mixture { by_shift: List<Densities> where it.size > 0 }

// The search ends when a step promises less than this much log likelihood for each event.
const tolerance = 1e-11

// Each step may only double or halve a rate, and this is enough to cross the whole range of floats.
const max_steps = 2500

// This much extra curvature keeps a step finite when the events can't tell two sources apart.
const ridge = 1e-9

pub inline fn Densities.add_row(edit self, density_of: fn(Size) -> F64) {
  @cells.push(1.0)
  for trigger in 0..@trigger_count { @cells.push(density_of(trigger)) }
}

fn Densities.row_size(self) -> Int { 1 + @trigger_count }

fn Densities.event_count(self) -> Size { @cells.size / @row_size() }

fn Densities.row(self, event: Int) -> [F64] { @cells.chunk(event, @row_size()) }

inline fn triggers_in(row: [F64]) -> [F64] { row[1..] }

// The numbers that go with one shift's rows, laid out as those are.
fn as_row(numbers: BySource, shift: Size) -> List<F64> {
  [numbers.backgrounds[shift]] + numbers.triggers
}

fn Mixture.event_count(self) -> Int { @by_shift.sum(rows => rows.event_count()) }

fn Mixture.trigger_count(self) -> Size { @by_shift[0].trigger_count }

pub fn Mixture.log_likelihood(self, counts: BySource) -> F64 {
  var total = -counts.total()
  for shift, rows in @by_shift {
    own_counts = as_row(counts, shift)
    for event in 0..rows.event_count() { total += math.dot(rows.row(event), own_counts).ln() }
  }

  total
}

// How far the best trigger is from being worth adding to the background, from 0 to 1. It's above 0
// only if the background alone is the likeliest explanation.
pub fn Mixture.shortfall(self) -> F64 {
  var gains = List.filled(@trigger_count(), 0.0)
  for rows in @by_shift {
    if rows.event_count() == 0 { continue }

    var totals = List.filled(rows.row_size(), 0.0)
    for event in 0..rows.event_count() { add_scaled(edit totals, rows.row(event), 1.0) }
    for trigger, total in triggers_in(totals) { gains[trigger] += total / F64(rows.event_count()) }
  }

  var shortfall = 1.0
  for gain in gains { shortfall = min(shortfall, 1.0 - gain) }
  max(shortfall, 0.0)
}

// Starts from a guess, which only affects how long it takes.
pub fn Mixture.likeliest_counts(self, guess: BySource) -> BySource fails Problem {
  require guess.backgrounds.size == @by_shift.size,
    guess.triggers.size == @trigger_count(),
    @event_count() > 0

  // Some background keeps every event possible at the start.
  var counts = copy guess
  for shift, rows in @by_shift {
    if rows.event_count() > 0 {
      counts.backgrounds[shift] = max(counts.backgrounds[shift], 1.0)
    }
  }

  for _ in 0..max_steps {
    nearby = @expand_around(counts)
    step = nearby.maximize(counts.negated()) else fail :no_convergence
    counts.add_scaled(step, @safe_length(counts, step))
    if nearby.promise(step) < tolerance * F64(@event_count()) { return counts }
  }

  fail :no_convergence
}

// The second-order expansion of the log likelihood.
fn Mixture.expand_around(self, counts: BySource) -> Quadratic fails Problem {
  count = @trigger_count()
  var slope = scratch(count, -1.0), curvature = List.filled_by(count, _ => scratch(count, 0.0))
  var backgrounds = List<Background>()
  for shift, rows in @by_shift {
    backgrounds.push(rows.add_expansion(as_row(counts, shift), edit slope, edit curvature))
  }

  event_count = F64(@event_count())
  for edit background in backgrounds {
    background.curvature = with_ridge(background.curvature, event_count)
  }

  for i in 0..count {
    curvature[i][i] = with_ridge(curvature[i][i], event_count)
    for j in 0..i { curvature[j][i] = curvature[i][j] }
  }

  Quadratic { slope, curvature, backgrounds }
}

// A list that's written for each event. Kinds are fitted on several cores, which slow each other if
// their lists share a cache line, so this leaves one spare after it.
inline fn scratch(size: Size, first_value: F64) -> List<F64> {
  var list = List.filled(size + 8, first_value)
  list.truncate(size)
  list
}

fn with_ridge(curvature: F64, event_count: F64) -> F64 fails Problem {
  if not curvature.is_finite() { fail :overflow }
  curvature + ridge * (curvature + 1.0 / event_count)
}

// Adds the rows' slope for the triggers, and the lower half of their curvature. Returns the
// terms for the rows' own background.
simd fn Densities.add_expansion(
  self,
  counts: [F64],
  edit slope: [F64],
  edit curvature: [List<F64>],
) -> Background {
  require counts.size == @row_size(), slope.size == @trigger_count, curvature.size == slope.size

  var shares = scratch(slope.size, 0.0), coupling = scratch(slope.size, 0.0)
  var own_slope = -1.0, own_curvature = 0.0
  for event in 0..@event_count() {
    row = @row(event)
    per_rate = 1.0 / math.dot(row, counts)
    own_slope += per_rate
    own_curvature += per_rate * per_rate
    for i, density in triggers_in(row) { shares[i] = density * per_rate }
    for i, share in shares {
      if share == 0.0 { continue }
      slope[i] += share
      coupling[i] += share * per_rate
      add_scaled(edit curvature[i][..i + 1], shares[..i + 1], share)
    }
  }

  Background { slope: own_slope, curvature: own_curvature, coupling }
}

// The share of a Newton step that leaves every event at least half of its rate. For r >= -1/2,
// ln(1 + r) >= r - 0.78 r^2, so such a step always gains, and needs no line search.
fn Mixture.safe_length(self, counts: BySource, step: BySource) -> F64 {
  var length = 1.0
  for shift, rows in @by_shift {
    (own_counts, own_step) = (as_row(counts, shift), as_row(step, shift))
    for event in 0..rows.event_count() {
      room = 0.5 * math.dot(rows.row(event), own_counts)
      drop = -math.dot(rows.row(event), own_step)
      if length * drop > room { length = room / drop }
    }
  }

  length
}
