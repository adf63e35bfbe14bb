fn pair(strengths: [List<F64>]) -> Model { Model(["a", "b"], [1.0, 1.0], strengths, [1.0, 1.0]) }

test "only the right sizes add up" {
  chain = pair([[0.0, 5.0], [0.0, 0.5]])
  expect adds_up(chain, [11.0, 2.0])
  expect not adds_up(chain, [each(10.999_999_99, 11.000_000_01, F64.nan()), 2.0])
  expect not adds_up(chain, [16.0, 3.0])
  expect not adds_up(chain, [11.0])
}

test "no finite sizes add up for a process that runs away" {
  // Sizes of -2 solve this one's equations.
  expect not adds_up(pair([[0.75, 0.75], [0.75, 0.75]]), [-2.0, -2.0])

  size = F64(10).powi(each(0..=308))
  expect not adds_up(pair([[0.0, 1.000_000_001], [1.000_000_001, 0.0]]), [size, size])
}
