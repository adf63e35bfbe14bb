// Tests the check's overall verdict, and how often it's right.

import hawkes { Check, Model, Period, check_fit }
import ../helpers/inputs { bursty_pair, until, untriggered }
import ../helpers/plain { Case, case_period }
import ../helpers/simulation { simulate_events }

const period = Period { start: 100.0, end: 1100.0 }

test "a check passes from its level up, which is 0.05 unless another is given" {
  expect Check { by_kind: [], p_value: 0.05 }.passes()
  expect not Check { by_kind: [], p_value: F64(0.05).nextafter(0.0) }.passes()

  level = each(1e-9, 0.01, 0.5)
  expect Check { by_kind: [], p_value: level }.passes(level)
  expect not Check { by_kind: [], p_value: level.nextafter(0.0) }.passes(level)
}

test "the overall p-value is the smallest times the number of kinds, and at most 1" {
  count = each(1, 2, 7)
  var rates = List.filled(count, 0.0)
  expect check_fit(untriggered(rates), [], until(1.0)).p_value == 1.0

  rates[each(0..count)] = F64(100).ln()
  check = check_fit(untriggered(rates), [], until(1.0))
  expect check.by_kind.map(found => found.kind) == untriggered(rates).kinds
  expect check.p_value.is_near(0.01 * F64(count), 1e-12)
}

test "the true model fails by chance about as often as the level says" {
  short = Period { start: 100.0, end: 300.0 }
  var failures = 0
  for seed in 0..400 {
    events = simulate_events(bursty_pair(), short, seed).events
    if not check_fit(bursty_pair(), events, short).passes(0.2) { failures += 1 }
  }

  expect 40 <= failures <= 80
}

test "a true model of rare kinds fails by chance no more often than the level says" {
  rare = untriggered(List.filled(10, each(0.001, 0.02, 0.3)))
  var failures = 0
  for seed in 0..400 {
    events = simulate_events(rare, until(1.0), seed).events
    if not check_fit(rare, events, until(1.0)).passes() { failures += 1 }
  }

  expect failures <= 20
}

test "a model with the right average rates and no bursts fails" {
  events = simulate_events(bursty_pair(), period, 1).events
  expect not check_fit(untriggered([0.6, 0.486]), events, period).passes(1e-6)
}

test "the check says which kind is wrong" {
  slow_a = Model(["a", "b"], [0.3, 0.1], [[0.5, 0.4], [0.0, 0.3]], [5.0, 1.0])
  check = check_fit(slow_a, simulate_events(bursty_pair(), period, 1).events, period)
  expect check.by_kind[0].p_value < 1e-6 and check.by_kind[1].p_value > 0.01
  expect not check.passes()
}

test "the order of the events doesn't change a check" (case: Case) {
  expect check_fit(case.model(), case.events(), case_period)
    == check_fit(case.model(), case.events().reversed(), case_period)
}
