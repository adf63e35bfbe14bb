test "a bound that's in the way moves the other items too" {
  hill = Quadratic { slope: [3.0, -3.0], curvature: [[2.0, 1.0], [1.0, 2.0]] }
  free = hill.maximize([-9.0, -9.0]) else panic("the hill has a top")
  expect free[0].is_near(3.0, 1e-12) and free[1].is_near(-3.0, 1e-12)

  bounded = hill.maximize([0.0, -1.0]) else panic("the hill has a top")
  expect bounded[0].is_near(2.0, 1e-12) and bounded[1] == -1.0
}

test "a saddle is refused" {
  saddle = Quadratic { slope: [1.0, 1.0], curvature: [[1.0, 2.0], [2.0, 1.0]] }
  expect saddle.maximize([-1.0, -1.0]) is none
}

type Small = Int where -4 <= it <= 4

test "no allowed move goes uphill from the answer" (
  rows: [[Small; 4]; 4],
  slopes: [Small; 4],
  depths: [Small; 4],
) {
  curvature = List.filled_by(4, i => List.filled_by(4, j => {
    F64(rows.sum(row => row[i] * row[j])) + if i == j { 0.01 } else { 0.0 }
  }))

  hill = Quadratic { slope: slopes.map(slope => F64(slope)), curvature }
  floor = depths.map(depth => F64(min(depth, 0)))
  x = hill.maximize(floor) else panic("the hill has a top")
  for i in 0..4 {
    var slope = hill.slope[i]
    for j in 0..4 { slope -= curvature[i][j] * x[j] }
    expect x[i] >= floor[i] and slope < 1e-7 and (x[i] == floor[i] or slope > -1e-7)
  }
}
