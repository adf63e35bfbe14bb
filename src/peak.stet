// Finds the highest point of a curve that may have several peaks.

data Point { x: F64, height: F64 }

// A peak's position is found to within this.
const precision = 1e-5

// A peak is only climbed if it might beat the best so far by this much.
const least_gain = 1e-6

// Where a golden-section search divides an interval.
const golden_share = 0.381_966_011_250_105

// Scans from low to high in steps of at most `spacing`, and then climbs each peak that could be the
// highest. It can miss one that's narrower than a step.
pub fn highest<E>(low: F64, high: F64, spacing: F64, height_at: fn(F64) -> F64 fails E) -> F64
    fails E {
  require low <= high, spacing > 0.0

  steps = ((high - low) / spacing).ceil().to_int() else panic("the range is finite")
  var scan = List<Point>()
  for step in 0..steps {
    x = low + (high - low) * F64(step) / F64(steps)
    scan.push(Point { x, height: height_at(x) })
  }

  scan.push(Point { x: high, height: height_at(high) })

  var best = scan.max_by(point => point.height) else panic("the scan has a point")
  for at, point in scan {
    left = scan[max(at - 1, 0)]
    right = scan[min(at + 1, steps)]
    if point.height < max(left.height, right.height) { continue }

    // A rounded peak can't rise above a point by more than it falls to the point's neighbors.
    fall = point.height - min(left.height, right.height)
    if point.height + fall < best.height + least_gain { continue }

    top = climb(left.x, point, right.x, height_at)
    if top.height > best.height { best = top }
  }

  best.x
}

// Narrows an interval around its best point, by golden sections.
fn climb<E>(from: F64, start: Point, to: F64, height_at: fn(F64) -> F64 fails E) -> Point fails E {
  var left = from, best = start, right = to
  while right - left > precision {
    farther = if right - best.x > best.x - left { right } else { left }
    x = best.x + golden_share * (farther - best.x)
    probe = Point { x, height: height_at(x) }

    loser = if probe.height > best.height { replace(edit best, probe) } else { probe }
    if loser.x < best.x { left = loser.x } else { right = loser.x }
  }

  best
}
