// The best step of the triggers, beside a background that has nothing to do with them.
fn best_triggers(slope: [F64], curvature: [List<F64>], floors: [F64]) -> List<F64>? {
  idle = Background { slope: 0.0, curvature: 1.0, coupling: slope.map(_ => 0.0) }
  hill = Quadratic { slope, curvature, backgrounds: [idle] }
  hill.maximize(BySource { backgrounds: [-1.0], triggers: floors })?.triggers
}

test "a floor that's in the way moves the other triggers too" {
  curvature: List<List<F64>> = [[2.0, 1.0], [1.0, 2.0]]
  free = best_triggers([3.0, -3.0], curvature, [-9.0, -9.0]) else panic("the hill has a top")
  expect free[0].is_near(3.0, 1e-12) and free[1].is_near(-3.0, 1e-12)

  bounded = best_triggers([3.0, -3.0], curvature, [0.0, -1.0]) else panic("the hill has a top")
  expect bounded[0].is_near(2.0, 1e-12) and bounded[1] == -1.0
}

test "a background follows the triggers as far as its floor" {
  background = Background { slope: -3.0, curvature: 2.0, coupling: [1.0] }
  hill = Quadratic { slope: [3.0], curvature: [[2.0]], backgrounds: [background] }
  (floor, level, trigger) = each((-9.0, -3.0, 3.0), (-2.0, -2.0, 2.5), (-1.0, -1.0, 2.0))
  step = hill.maximize(BySource { backgrounds: [floor], triggers: [-9.0] })
    else panic("the hill has a top")
  expect step.backgrounds[0].is_near(level, 1e-12) and step.triggers[0].is_near(trigger, 1e-12)
}

test "a saddle is refused" {
  expect best_triggers([1.0, 1.0], [[1.0, 2.0], [2.0, 1.0]], [-1.0, -1.0]) is none
}

type Small = Int where -4 <= it <= 4

// A background's one row has a weight for the background itself, and one for each trigger.
data Drawn { weight: Small, row: [Small; 4], slope: Small, depth: Small }

// The search passes up a gain of 1e-16, so the slope that's left can grow with the curvature.
fn is_top_along(slope: F64, curvature: F64, x: F64, floor: F64) -> Bool {
  x >= floor and (slope * slope / curvature < 1.5e-16 or (x == floor and slope < 0.0))
}

fn expect_top(hill: Quadratic, floors: BySource) {
  step = hill.maximize(floors) else panic("the hill has a top")
  var slopes = copy hill.slope
  for shift, background in hill.backgrounds {
    level = step.backgrounds[shift]
    slope =
      background.slope - background.curvature * level - math.dot(background.coupling, step.triggers)
    expect is_top_along(slope, background.curvature, level, floors.backgrounds[shift])
    for trigger, coupling in background.coupling { slopes[trigger] -= coupling * level }
  }

  for trigger, x in step.triggers {
    slope = slopes[trigger] - math.dot(hill.curvature[trigger], step.triggers)
    expect is_top_along(slope, hill.curvature[trigger][trigger], x, floors.triggers[trigger])
  }
}

test "no allowed move goes uphill from the answer, with any number of backgrounds" (
  rows: [[Small; 4]; 4],
  slopes: [Small; 4],
  depths: [Small; 4],
  drawn: [Drawn; 5],
) {
  for count in 0..=drawn.size {
    // A sum of squares is never negative, and the 0.01 makes the whole curvature positive definite.
    shifts = drawn[..count]
    curvature = List.filled_by(4, i => List.filled_by(4, j => {
      squares = rows.sum(row => row[i] * row[j]) + shifts.sum(shift => shift.row[i] * shift.row[j])
      F64(squares) + if i == j { 0.01 } else { 0.0 }
    }))

    backgrounds = shifts.map(shift => Background {
      slope: F64(shift.slope),
      curvature: F64(shift.weight * shift.weight) + 0.01,
      coupling: shift.row.map(weight => F64(shift.weight * weight)),
    })

    hill = Quadratic { slope: slopes.map(slope => F64(slope)), curvature, backgrounds }
    expect_top(hill, BySource {
      backgrounds: shifts.map(shift => F64(min(shift.depth, 0))),
      triggers: depths.map(depth => F64(min(depth, 0))),
    })
  }
}
