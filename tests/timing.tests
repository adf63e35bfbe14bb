// Tests how the check judges the timing between kinds. test/verdicts.stet counts its verdicts on
// many more records.

import hawkes { Model, Period, check_fit, fit }
import random
import ./simulation { simulate_events }

fn until(end: F64) -> Period { Period { start: 0.0, end } }

test "a fit that makes prompt alarms 300 times too slow fails, and the alarms are blamed" {
  truth = Model(["alarm", "fault"], [0.001, 0.2], [[0.0, 0.0], [0.01, 0.8]], [0.01, 3.0])
  period = until(10_000.0)
  events = simulate_events(truth, period, 1).events
  expect check_fit(fit(events, period, :per_kind), events, period).passes()

  check = check_fit(fit(events, period), events, period)
  expect not check.passes() and check.by_kind[0].p_value < check.by_kind[1].p_value
}

type Mistake = missing | too_slow | wrong_source

// One rare kind follows another promptly. The rest are bystanders, and any of them may burst.
data Link {
  kind_count: Int where 3 <= it <= 6,
  seed: u32,
  delay_power: Int where -6 <= it <= -2,
  unit_power: Int where -9 <= it <= 9,
  is_bursty: Bool,
}

fn Link.unit(self) -> F64 { F64(10).powi(@unit_power) }

// Returns the source, the target and a bystander.
fn Link.roles(self) -> (Size, Size, Size) {
  var order = List.filled_by(@kind_count, kind => kind), rng = random.new(@seed)
  rng.shuffle(edit order)
  (order[0], order[1], order[2])
}

// A mistake leaves the mean rate of every kind as it was.
fn Link.model(self, mistake: Mistake?) -> Model {
  (source, target, bystander) = @roles()
  burst = if @is_bursty { 0.5 } else { 0.0 }
  var rates = List.filled(@kind_count, 1.0 - burst), fade_times = List.filled(@kind_count, 2.0)
  var strengths = List.filled(@kind_count, List.filled(@kind_count, 0.0))
  for kind in 0..@kind_count {
    if kind != target { strengths[kind][kind] = burst }
  }

  (rates[target], fade_times[target]) = (0.005, F64(10).powi(@delay_power))
  match mistake {
    none => strengths[source][target] = 0.1
    some(:missing) => rates[target] += 0.1
    some(:wrong_source) => strengths[bystander][target] = 0.1
    some(:too_slow) => {
      strengths[source][target] = 0.1
      fade_times[target] *= 100.0
    }
  }

  Model(
    List.filled_by(@kind_count, kind => "kind {kind}"),
    rates.map(rate => rate / @unit()),
    strengths,
    fade_times.map(time => time * @unit()),
  )
}

test "a link that's far out fails the kind that follows, either way and on any time scale" (
  link: Link,
  mistake: Mistake,
) {
  (_, target, _) = link.roles()
  period = until(1500.0 * link.unit())
  pair = [link.model(none), link.model(mistake)]
  for at, truth in pair {
    check = check_fit(pair[1 - at], simulate_events(truth, period, link.seed).events, period)
    expect check.by_kind[target].p_value < 1e-6 and not check.passes()
  }
}
