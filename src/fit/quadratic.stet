// Maximizes a concave quadratic under lower bounds, which is one Newton step of a fit.
//
// There may be thousands of backgrounds, but there's no curvature between any two. So each has a
// best value of its own once the triggers are chosen, and the search is over the triggers alone.
// What it climbs is made of quadratic pieces, which meet where a background reaches its floor.

import math
import ./sources { BySource }

// `coupling` has the curvature between the background and each trigger.
pub data Background { slope: F64, curvature: F64, coupling: List<F64> }

// Its value at x is `slope * x - x * curvature * x / 2`, over all the sources, and that whole
// curvature has to be positive definite. The first two fields are the terms among the triggers.
pub data Quadratic { slope: List<F64>, curvature: List<List<F64>>, backgrounds: List<Background> }

// A bound is only left for a gain above this, so that rounding can't leave and rejoin it forever.
const least_gain = 1e-16

// This many find a point on a line to the precision of a float.
const halvings = 53

// What the slope alone would gain from a step.
pub fn Quadratic.promise(self, step: BySource) -> F64 {
  var total = math.dot(@slope, step.triggers)
  for shift, background in @backgrounds { total += background.slope * step.backgrounds[shift] }
  total
}

// Returns the best step that's at least `floors`, or none if rounding defeats the search. It's an
// active-set method that starts at 0, so no floor may be above 0.
pub fn Quadratic.maximize(self, floors: BySource) -> BySource? {
  require floors.backgrounds.size == @backgrounds.size, floors.triggers.size == @slope.size

  var x = List.filled(floors.triggers.size, 0.0), is_free = floors.triggers.map(low => low < 0.0)
  var levels = @levels_at(x, floors)
  for _ in 0..100 * (floors.size() + 1) {
    free = List<Size>.filled_by(x.size, i => i).filter(i => is_free[i])
    slopes = free.map(i => @slope_at(x, levels, i))
    direction = try solve(@curvature_among(free, levels, floors), copy slopes)

    var reach = 1.0, blocked: Size? = none
    for at, i in free {
      if x[i] + reach * direction[at] < floors.triggers[i] {
        (reach, blocked) = ((floors.triggers[i] - x[i]) / direction[at], i)
      }
    }

    // The direction only suits one piece. If it leads onto others, it's followed while it gains.
    var (next, next_levels) = @moved(x, free, direction, reach, floors)
    leaves_piece = math.dot(slopes, direction) > least_gain and any shift, level in levels {
      (level > floors.backgrounds[shift]) != (next_levels[shift] > floors.backgrounds[shift])
    }

    if leaves_piece and @best_reach(x, free, direction, reach, floors) is some(shorter) {
      (next, next_levels) = @moved(x, free, direction, shorter, floors)
      blocked = none
    }

    (x, levels) = (next, next_levels)
    if blocked is some(i) {
      x[i] = floors.triggers[i]
      is_free[i] = false
    } else if not leaves_piece {
      released = @best_to_release(x, levels, is_free)
        else return BySource { backgrounds: levels, triggers: x }
      is_free[released] = true
    }
  }

  none
}

// The best value of each background, beside the other items.
fn Quadratic.levels_at(self, x: [F64], floors: BySource) -> List<F64> {
  List.filled_by(
    @backgrounds.size,
    shift => max(@backgrounds[shift].peak(x), floors.backgrounds[shift]),
  )
}

// The same for one that has no floor.
fn Background.peak(self, x: [F64]) -> F64 { (@slope - math.dot(@coupling, x)) / @curvature }

fn Quadratic.slope_at(self, x: [F64], levels: [F64], i: Size) -> F64 {
  var slope = @slope[i] - math.dot(@curvature[i], x)
  for shift, level in levels { slope -= @backgrounds[shift].coupling[i] * level }
  slope
}

// The lower half of the curvature among the free items, as each background that's above its floor
// follows them.
fn Quadratic.curvature_among(
  self,
  free: [Size],
  levels: [F64],
  floors: BySource,
) -> List<List<F64>> {
  var matrix = List.filled_by(free.size, at => free[..at + 1].map(j => @curvature[free[at]][j]))
  for shift, background in @backgrounds {
    if levels[shift] == floors.backgrounds[shift] { continue }

    for at, edit line in matrix {
      share = background.coupling[free[at]] / background.curvature
      for column, edit cell in line { cell -= share * background.coupling[free[column]] }
    }
  }

  matrix
}

// The items and the backgrounds' levels, after a move of the free items.
fn Quadratic.moved(
  self,
  x: [F64],
  free: [Size],
  direction: [F64],
  reach: F64,
  floors: BySource,
) -> (List<F64>, List<F64>) {
  // Rounding could otherwise leave an item a hair under its floor.
  var next = copy x
  for at, i in free {
    next[i] = max(x[i] + reach * direction[at], floors.triggers[i])
  }

  levels = @levels_at(next, floors)
  (next, levels)
}

// How far a move gains, or none if it does so all the way to `reach`. It errs on the far side, so
// that a top just over an edge is on the next piece.
fn Quadratic.best_reach(
  self,
  x: [F64],
  free: [Size],
  direction: [F64],
  reach: F64,
  floors: BySource,
) -> F64? {
  var move = List.filled(x.size, 0.0), own_slope = 0.0, own_curvature = 0.0
  for at, i in free { move[i] = direction[at] }
  for i in free {
    own_slope += move[i] * @slope_at(x, [], i)
    own_curvature += move[i] * math.dot(@curvature[i], move)
  }

  peaks = @backgrounds.map(background => background.peak(x))
  pushes = @backgrounds.map(background => math.dot(background.coupling, move))
  var low = 0.0, high = reach
  for _ in 0..halvings {
    middle = (low + high) / 2.0
    var slope = own_slope - middle * own_curvature
    for shift, push in pushes {
      peak = peaks[shift] - middle * push / @backgrounds[shift].curvature
      slope -= push * max(peak, floors.backgrounds[shift])
    }

    if slope > 0.0 { low = middle } else { high = middle }
  }

  if high < reach { high } else { none }
}

fn Quadratic.best_to_release(self, x: [F64], levels: [F64], is_free: [Bool]) -> Size? {
  var best: Size? = none, best_gain = least_gain
  for i in 0..x.size {
    if is_free[i] { continue }
    slope = @slope_at(x, levels, i)
    gain = slope * slope / @curvature[i][i]
    if slope > 0.0 and gain > best_gain { (best, best_gain) = (i, gain) }
  }

  best
}

// Solves `matrix * x = right` by Cholesky's method, or returns none if the matrix isn't positive
// definite. It only needs the lower half.
fn solve(take matrix: List<List<F64>>, take right: List<F64>) -> List<F64>? {
  for i in 0..right.size {
    for j in 0..=i {
      rest = matrix[i][j] - math.dot(matrix[i][..j], matrix[j][..j])
      if j == i and not (rest > 0.0) { return none }
      matrix[i][j] = if j == i { rest.sqrt() } else { rest / matrix[j][j] }
    }

    right[i] = (right[i] - math.dot(matrix[i][..i], right[..i])) / matrix[i][i]
  }

  for i in reverse 0..right.size {
    right[i] /= matrix[i][i]
    for j in 0..i { right[j] -= matrix[i][j] * right[i] }
  }

  right
}
