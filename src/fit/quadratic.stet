// Maximizes a concave quadratic under lower bounds, which is one Newton step of a fit.
//
// There may be thousands of backgrounds, but there's no curvature between any two. So each has a
// best value of its own once the triggers are chosen, and the search is over the triggers alone.
// What it climbs is made of quadratic pieces, which meet where a background reaches its floor.

import math
import ./sources { BySource }

// `coupling` has the curvature between the background and each trigger.
pub data Background { slope: F64, curvature: F64, coupling: List<F64> }

// Its value at x is `slope * x - x * curvature * x / 2`, over all the sources, and that whole
// curvature has to be positive definite. The first two fields are the terms among the triggers.
pub data Quadratic { slope: List<F64>, curvature: List<List<F64>>, backgrounds: List<Background> }

// A search for the best step, over the triggers that are free. The rest are held at their floors,
// and each background is at its best value beside them.
type Search { hill: read Quadratic, floors: read BySource, step: BySource, is_free: List<Bool> }

// A direction for the free triggers, and what their slopes alone would gain from all of it.
data Move { free: List<Size>, direction: List<F64>, promise: F64 }

// A floor is only left for a gain above this, so that rounding can't leave and rejoin it forever.
const least_gain = 1e-16

// This many find a point on a line to the precision of a float.
const halvings = 53

// What the slope alone would gain from a step.
pub fn Quadratic.promise(self, step: BySource) -> F64 {
  var total = math.dot(@slope, step.triggers)
  for shift, background in @backgrounds { total += background.slope * step.backgrounds[shift] }
  total
}

// Returns the best step that's at least `floors`, or none if rounding defeats the search. It's an
// active-set method that starts at 0, so no floor may be above 0.
pub fn Quadratic.maximize(self, floors: BySource) -> BySource? {
  require floors.backgrounds.size == @backgrounds.size, floors.triggers.size == @slope.size

  var search = Search {
    hill: self,
    floors,
    step: @with_backgrounds(List.filled(@slope.size, 0.0), floors),
    is_free: floors.triggers.map(floor => floor < 0.0),
  }

  for _ in 0..100 * (floors.size() + 1) {
    has_arrived = search.follow(try search.newton_move())
    if not has_arrived { continue }

    released = search.best_to_release() else return take search.step
    search.is_free[released] = true
  }

  none
}

// A step of the triggers, with the best value of each background beside it.
fn Quadratic.with_backgrounds(self, take triggers: List<F64>, floors: BySource) -> BySource {
  backgrounds = List.filled_by(@backgrounds.size, shift => {
    max(@backgrounds[shift].peak(triggers), floors.backgrounds[shift])
  })

  BySource { backgrounds, triggers }
}

// The best value that a background would have with no floor.
fn Background.peak(self, triggers: [F64]) -> F64 {
  (@slope - math.dot(@coupling, triggers)) / @curvature
}

// A trigger's slope, leaving out what the backgrounds take from it.
fn Quadratic.uncoupled_slope(self, triggers: [F64], trigger: Size) -> F64 {
  @slope[trigger] - math.dot(@curvature[trigger], triggers)
}

fn Quadratic.slope_at(self, step: BySource, trigger: Size) -> F64 {
  var slope = @uncoupled_slope(step.triggers, trigger)
  for shift, level in step.backgrounds { slope -= @backgrounds[shift].coupling[trigger] * level }
  slope
}

// The move to the top of the piece that the search is on.
fn Search.newton_move(self) -> Move? {
  free =
    List<Size>.filled_by(@is_free.size, trigger => trigger).filter(trigger => @is_free[trigger])
  slopes = free.map(trigger => @hill.slope_at(@step, trigger))
  direction = try solve(@curvature_among(free), copy slopes)
  Move { promise: math.dot(slopes, direction), free, direction }
}

// The lower half of the curvature among the free triggers, as each background that's above its
// floor follows them.
fn Search.curvature_among(self, free: [Size]) -> List<List<F64>> {
  var matrix =
    List.filled_by(free.size, at => free[..at + 1].map(other => @hill.curvature[free[at]][other]))
  for shift, background in @hill.backgrounds {
    if @step.backgrounds[shift] == @floors.backgrounds[shift] { continue }

    for at, edit line in matrix {
      share = background.coupling[free[at]] / background.curvature
      for column, edit cell in line { cell -= share * background.coupling[free[column]] }
    }
  }

  matrix
}

// Makes as much of a move as is allowed and gains. Returns whether that was all of it, on one
// piece, so that the free triggers are at their best.
fn Search.follow(edit self, move: Move) -> Bool {
  (reach, blocked) = @first_floor(move)
  next = @moved(move, reach)

  // The direction only suits one piece. If it leads onto others, it's followed while it gains.
  leaves_piece = move.promise > least_gain and @is_on_another_piece(next)
  if leaves_piece and @best_reach(move, reach) is some(shorter) {
    @step = @moved(move, shorter)
    return false
  }

  @step = next
  trigger = blocked else return not leaves_piece
  @step.triggers[trigger] = @floors.triggers[trigger]
  @is_free[trigger] = false
  false
}

// The share of a move that the triggers' floors allow, and the trigger that stops it, if any does.
fn Search.first_floor(self, move: Move) -> (F64, Size?) {
  var reach = 1.0, blocked: Size? = none
  for at, trigger in move.free {
    (now, floor) = (@step.triggers[trigger], @floors.triggers[trigger])
    if now + reach * move.direction[at] < floor {
      (reach, blocked) = ((floor - now) / move.direction[at], trigger)
    }
  }

  (reach, blocked)
}

// The step after some share of a move.
fn Search.moved(self, move: Move, reach: F64) -> BySource {
  // Rounding could otherwise leave a trigger a hair under its floor.
  var triggers = copy @step.triggers
  for at, trigger in move.free {
    triggers[trigger] =
      max(triggers[trigger] + reach * move.direction[at], @floors.triggers[trigger])
  }

  @hill.with_backgrounds(triggers, @floors)
}

// Whether a background has reached or left its floor in another step.
fn Search.is_on_another_piece(self, other: BySource) -> Bool {
  any shift, floor in @floors.backgrounds {
    (@step.backgrounds[shift] > floor) != (other.backgrounds[shift] > floor)
  }
}

// How far a move gains, or none if it does so all the way to `reach`. It errs on the far side, so
// that a top just over an edge is on the next piece.
fn Search.best_reach(self, move: Move, reach: F64) -> F64? {
  // What the backgrounds take from the slope changes from piece to piece, so it's left out here and
  // worked out at each point below.
  var line = List.filled(@is_free.size, 0.0), own_slope = 0.0, own_curvature = 0.0
  for at, trigger in move.free { line[trigger] = move.direction[at] }
  for trigger in move.free {
    own_slope += line[trigger] * @hill.uncoupled_slope(@step.triggers, trigger)
    own_curvature += line[trigger] * math.dot(@hill.curvature[trigger], line)
  }

  (backgrounds, floors) = (@hill.backgrounds[..], @floors.backgrounds[..])
  peaks = backgrounds.map(background => background.peak(@step.triggers))
  pushes = backgrounds.map(background => math.dot(background.coupling, line))
  var low = 0.0, high = reach
  for _ in 0..halvings {
    middle = (low + high) / 2.0
    var slope = own_slope - middle * own_curvature
    for shift, push in pushes {
      peak = peaks[shift] - middle * push / backgrounds[shift].curvature
      slope -= push * max(peak, floors[shift])
    }

    if slope > 0.0 { low = middle } else { high = middle }
  }

  if high < reach { high } else { none }
}

// The held trigger that would gain most by leaving its floor.
fn Search.best_to_release(self) -> Size? {
  var best: Size? = none, best_gain = least_gain
  for trigger, is_free in @is_free {
    if is_free { continue }
    slope = @hill.slope_at(@step, trigger)
    gain = slope * slope / @hill.curvature[trigger][trigger]
    if slope > 0.0 and gain > best_gain { (best, best_gain) = (trigger, gain) }
  }

  best
}

// Solves `matrix * x = right` by Cholesky's method, or returns none if the matrix isn't positive
// definite. It only needs the lower half.
fn solve(take matrix: List<List<F64>>, take right: List<F64>) -> List<F64>? {
  for i in 0..right.size {
    for j in 0..=i {
      rest = matrix[i][j] - math.dot(matrix[i][..j], matrix[j][..j])
      if j == i and not (rest > 0.0) { return none }
      matrix[i][j] = if j == i { rest.sqrt() } else { rest / matrix[j][j] }
    }

    right[i] = (right[i] - math.dot(matrix[i][..i], right[..i])) / matrix[i][i]
  }

  for i in reverse 0..right.size {
    right[i] /= matrix[i][i]
    for j in 0..i { right[j] -= matrix[i][j] * right[i] }
  }

  right
}
