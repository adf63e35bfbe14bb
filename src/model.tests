test "a strength runs from its row to its column" {
  model = Model(["fault", "alarm"], [1.0, 0.0], [[0.1, 2.0], [0.0, 0.3]], [1.0, 4.0])
  expect model.strength("fault", "alarm") == 2.0
  expect model.strength("alarm", "fault") == 0.0
  expect model.strength("fault", "fire") is none and model.strength("fire", "fault") is none
}

test "a boost fades by the target's fade time" {
  model = Model(["fault", "alarm"], [1.0, 0.0], [[0.1, 2.0], [0.0, 0.3]], [1.0, 4.0])
  expect model.boost(0, 1, 4.0).is_near(0.5 / 2.718281828459045, 1e-15)
}

test "an event boosts nothing before it, or at its own instant" {
  model = Model(["a"], [0.1], [[each(0.5, 0.0)]], [1.0])
  expect model.boost(0, 0, each(-5.0, -800.0, 0.0)) == 0.0
}

test "parameters that don't describe a process are refused" {
  bad = each(-0.1, F64.nan(), F64.infinity())
  expect Model(["a"], [bad], [[0.5]], [1.0]) fails :invalid_parameter
  expect Model(["a"], [1.0], [[bad]], [1.0]) fails :invalid_parameter
  expect Model(["a"], [1.0], [[0.5]], [bad]) fails :invalid_parameter
  expect Model(["a"], [1.0], [[0.5]], [0.0]) fails :invalid_parameter
}

test "each kind needs one name and one of each parameter" {
  expect Model(["a"], [], [[0.5]], [1.0]) fails :mismatched_sizes
  expect Model(["a"], [1.0], [], [1.0]) fails :mismatched_sizes
  expect Model(["a"], [1.0], [[0.5, 0.5]], [1.0]) fails :mismatched_sizes
  expect Model(["a"], [1.0], [[0.5]], []) fails :mismatched_sizes
  expect Model(["a", "a"], [1.0, 1.0], [[0.0, 0.0], [0.0, 0.0]], [1.0, 1.0]) fails :repeated_kind(
    "a"
  )
}

fn a_and_b_in(shifts: [Text], rates: [List<F64>]) -> Model {
  Model.with_shifts(["a", "b"], shifts, rates, [[0.0, 0.5], [0.0, 0.0]], [1.0, 1.0])
}

test "a rate is read by its kind and its shift" {
  model = a_and_b_in(["night", "day"], [[0.1, 2.0], [0.0, 3.0]])
  expect model.background_rate("a", "day") == 2.0 and model.background_rate("b", "night") == 0.0
  expect model.background_rate("a", "holiday") is none and model.background_rate("c", "day") is none
  expect model.background_rates == []
}

test "a steady model has its one rate in every shift" {
  model = Model(["a"], [0.3], [[0.5]], [1.0])
  expect model.shifts == [] and model.background_rate("a", "holiday") == 0.3
}

test "each shift needs one name, and a good rate for each kind" {
  expect a_and_b_in(["day", "day"], [[1.0, 1.0], [1.0, 1.0]]) fails :repeated_shift("day")
  expect a_and_b_in([], [[], []]) fails :mismatched_shifts
  expect a_and_b_in(["day"], [[1.0]]) fails :mismatched_shifts
  expect a_and_b_in(["day"], [[1.0], [1.0, 1.0]]) fails :mismatched_shifts

  bad = each(-0.1, F64.nan(), F64.infinity())
  expect a_and_b_in(["day"], [[1.0], [bad]]) fails :invalid_parameter
  expect Model.with_shifts(["a"], ["day"], [[1.0]], [[bad]], [1.0]) fails :invalid_parameter
}
