// Finds the highest point of a curve that may have several peaks.

data Point { x: F64, height: F64 }

// An interval this narrow isn't split.
pub const precision = 1e-5

// A gain under this share of the height could be rounding.
const noise = 1e-12

// One peak takes about 60 splits. This ends a search that's only chasing noise on level ground.
const max_splits = 400

// Scans from low to high in steps of at most `spacing`, and then keeps splitting the interval that
// could reach highest. It can miss a peak that's narrower than a step, if nothing slopes toward it.
pub fn highest<E>(low: F64, high: F64, spacing: F64, height_at: fn(F64) -> F64 fails E) -> F64
    fails E {
  require low <= high, spacing > 0.0

  if low == high { return low }

  // One step would show no slope if its ends were level.
  steps = max(((high - low) / spacing).ceil().to_int() else panic("the range is finite"), 2)
  var points = List<Point>()
  for step in 0..=steps {
    x = high - (high - low) * F64(steps - step) / F64(steps)
    points.push(Point { x, height: height_at(x) })
  }

  for _ in 0..max_splits {
    at = most_promising(points) else break
    x = (points[at].x + points[at + 1].x) / 2.0
    points.insert(at + 1, Point { x, height: height_at(x) })
  }

  best_of(points).x
}

fn best_of(points: [Point]) -> Point {
  points.max_by(point => point.height) else panic("the scan has a point")
}

// Returns the point that starts the interval to split next, or none if no interval could gain.
fn most_promising(points: [Point]) -> Size? {
  best = best_of(points).height
  var chosen: Size? = none, to_beat = best + noise * (1.0 + best.abs())
  for at in 0..points.size - 1 {
    (left, right) = (points[at], points[at + 1])
    if right.x - left.x <= precision { continue }

    // The curve is taken to be no steeper inside an interval than it is across or beside it.
    nearby = points[max(at - 1, 0)..min(at + 3, points.size)]
    reach = max(left.height, right.height) + steepest_slope(nearby) * (right.x - left.x) / 2.0
    if reach > to_beat { (chosen, to_beat) = (at, reach) }
  }

  chosen
}

fn steepest_slope(points: [Point]) -> F64 {
  var steepest = 0.0
  for at in 1..points.size {
    rise = points[at].height - points[at - 1].height
    steepest = max(steepest, rise.abs() / (points[at].x - points[at - 1].x))
  }

  steepest
}
