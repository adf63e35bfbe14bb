// Tests how the check judges a kind's count soon after its own events.
// test/check_after_own_events.stet counts its verdicts on many more records.

import hawkes { Model, Period, check_fit }
import ../helpers/inputs { even_times, events_at, untriggered }
import ../helpers/simulation { simulate_events }

const period = Period { start: 0.0, end: 2000.0 }

fn steady_p_value(times: [F64]) -> F64 {
  check_fit(untriggered([1.0]), events_at(times), period).p_value
}

test "a storm of 50 among 2,000 steady events fails" {
  expect steady_p_value(even_times()) > 0.05

  storm = List.filled_by(50, at => 1000.0 + F64(at + 1) * 0.000_01)
  expect steady_p_value(even_times() + storm) < 1e-6
}

// A common kind that promptly follows a few of its own events, among some steady bystanders.
data Echo {
  bystander_count: Int where 0 <= it <= 3,
  seed: u32,
  delay_power: Int where -9 <= it <= -4,
  unit_power: Int where -9 <= it <= 9,
}

type Mistake = missing | too_slow

fn Echo.unit(self) -> F64 { F64(10).powi(@unit_power) }

fn Echo.kind(self) -> Int { Int(@seed) % (@bystander_count + 1) }

// A mistake leaves the mean rate as it was, and changes too few gaps to move the distance far.
fn Echo.model(self, mistake: Mistake?) -> Model {
  count = @bystander_count + 1
  (strength, delay) = match mistake {
    none => (0.02, F64(10).powi(@delay_power))
    some(:missing) => (0.0, 1.0)
    some(:too_slow) => (0.02, 1000.0 * F64(10).powi(@delay_power))
  }

  var rates = List.filled(count, 0.3 / @unit())
  var strengths = List.filled(count, List.filled(count, 0.0))
  (rates[@kind()], strengths[@kind()][@kind()]) = (3.0 * (1.0 - strength) / @unit(), strength)
  kinds = List.filled_by(count, kind => "kind {kind}")
  Model(kinds, rates, strengths, List.filled(count, delay * @unit()))
}

test "a kind's link to itself that's far out fails it, either way and on any time scale" (
  echo: Echo,
  mistake: Mistake,
) {
  scaled = Period { start: 0.0, end: period.end * echo.unit() }
  pair = [echo.model(none), echo.model(mistake)]
  for at, truth in pair {
    check = check_fit(pair[1 - at], simulate_events(truth, scaled, echo.seed).events, scaled)
    expect check.by_kind[echo.kind()].p_value < 1e-6 and not check.passes()
  }
}

test "one near tie passes, and several fail" {
  count = each(1, 5)
  prompt = List.filled_by(count, at => even_times()[400 * at] + 1e-12)
  expect (steady_p_value(even_times() + prompt) > 0.05) == (count == 1)
}

test "a storm that's rounded to one instant only counts by its distance" {
  events = events_at(even_times() + List.filled(50, each(1000.0, even_times()[999])))
  expect check_fit(untriggered([1.0]), events, period).p_value > 0.15
}

test "steady events pass however they're rounded, until their ties move the distance" {
  step = 0.0005 * F64(each(1..=40))
  expect steady_p_value(even_times().map(time => step * (time / step).floor())) > 0.05
}

test "three prompt follow-ons are judged by 100 times their chance, for both tests of 48 windows" {
  events = events_at([1.0, 1.000_001, 1.000_002, 1.000_003, 3.0])

  // This is 100 * 96 * exp(3 - 0.01) * (0.01 / 3)^3.
  check = check_fit(untriggered([1.0]), events, Period { start: 0.0, end: 5.0 })
  expect check.p_value.is_near(0.007_070_5, 5e-8)
}
