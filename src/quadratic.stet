// Maximizes a concave quadratic under lower bounds, which is one Newton step of a fit.

import math

// Its value at x is `slope * x - x * curvature * x / 2`. The curvature has to be positive definite.
pub data Quadratic { slope: List<F64>, curvature: List<List<F64>> }

// A bound is only left for a gain above this, so that rounding can't leave and rejoin it forever.
const least_gain = 1e-16

// Returns the best x that's at least `floor`, or none if rounding defeats the search. It's an
// active-set method that starts at 0, so no floor may be above 0.
pub fn Quadratic.maximize(self, floor: [F64]) -> List<F64>? {
  require floor.size == @slope.size

  var x = List.filled(floor.size, 0.0), is_free = floor.map(low => low < 0.0)
  for _ in 0..100 * (floor.size + 1) {
    free = List<Size>.filled_by(x.size, i => i).filter(i => is_free[i])
    direction = try @newton_direction(x, free)

    var reach = 1.0, blocked: Size? = none
    for at, i in free {
      if x[i] + reach * direction[at] < floor[i] {
        (reach, blocked) = ((floor[i] - x[i]) / direction[at], i)
      }
    }

    // Rounding could otherwise leave an item a hair under its floor.
    for at, i in free { x[i] = max(x[i] + reach * direction[at], floor[i]) }

    if blocked is some(i) {
      x[i] = floor[i]
      is_free[i] = false
    } else {
      released = @best_to_release(x, is_free) else return x
      is_free[released] = true
    }
  }

  none
}

fn Quadratic.slope_at(self, x: [F64], i: Size) -> F64 { @slope[i] - math.dot(@curvature[i], x) }

// The move of the free items that reaches the top, if the others stay where they are.
fn Quadratic.newton_direction(self, x: [F64], free: [Size]) -> List<F64>? {
  solve(free.map(i => free.map(j => @curvature[i][j])), free.map(i => @slope_at(x, i)))
}

fn Quadratic.best_to_release(self, x: [F64], is_free: [Bool]) -> Size? {
  var best: Size? = none, best_gain = least_gain
  for i in 0..x.size {
    if is_free[i] { continue }
    slope = @slope_at(x, i)
    gain = slope * slope / @curvature[i][i]
    if slope > 0.0 and gain > best_gain { (best, best_gain) = (i, gain) }
  }

  best
}

// Solves `matrix * x = right` by Cholesky's method, or returns none if the matrix isn't positive
// definite.
fn solve(take matrix: List<List<F64>>, take right: List<F64>) -> List<F64>? {
  for i in 0..right.size {
    for j in 0..=i {
      rest = matrix[i][j] - math.dot(matrix[i][..j], matrix[j][..j])
      if j == i and not (rest > 0.0) { return none }
      matrix[i][j] = if j == i { rest.sqrt() } else { rest / matrix[j][j] }
    }

    right[i] = (right[i] - math.dot(matrix[i][..i], right[..i])) / matrix[i][i]
  }

  for i in reverse 0..right.size {
    right[i] /= matrix[i][i]
    for j in 0..i { right[j] -= matrix[i][j] * right[i] }
  }

  right
}
