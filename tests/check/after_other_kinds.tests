// Tests how the check judges a kind's count soon after each other kind.
// test/check_after_other_kinds.stet counts its verdicts on many more records.

import hawkes { Event, Model, check_fit, fit }
import random
import ../helpers/inputs { events_at, until }
import ../helpers/simulation { simulate_events }

test "a fit that makes prompt alarms 300 times too slow fails, and the alarms are blamed" {
  truth = Model(["alarm", "fault"], [0.001, 0.2], [[0.0, 0.0], [0.01, 0.8]], [0.01, 3.0])
  period = until(10_000.0)
  events = simulate_events(truth, period, 1).events
  expect check_fit(fit(events, period, :per_kind), events, period).passes()

  check = check_fit(fit(events, period), events, period)
  expect not check.passes() and check.by_kind[0].p_value < check.by_kind[1].p_value
}

type Mistake = missing | too_slow | wrong_source

// One rare kind follows another promptly. The rest are bystanders, and any of them may burst.
data Link {
  kind_count: Int where 3 <= it <= 6,
  seed: u32,
  delay_power: Int where -6 <= it <= -2,
  unit_power: Int where -9 <= it <= 9,
  is_bursty: Bool,
}

fn Link.unit(self) -> F64 { F64(10).powi(@unit_power) }

// Returns the source, the target and a bystander.
fn Link.roles(self) -> (Size, Size, Size) {
  var order = List.filled_by(@kind_count, kind => kind), rng = random.new(@seed)
  rng.shuffle(edit order)
  (order[0], order[1], order[2])
}

// A mistake leaves the mean rate of every kind as it was.
fn Link.model(self, mistake: Mistake?) -> Model {
  (source, target, bystander) = @roles()
  burst = if @is_bursty { 0.5 } else { 0.0 }
  var rates = List.filled(@kind_count, 1.0 - burst), fade_times = List.filled(@kind_count, 2.0)
  var strengths = List.filled(@kind_count, List.filled(@kind_count, 0.0))
  for kind in 0..@kind_count {
    if kind != target { strengths[kind][kind] = burst }
  }

  (rates[target], fade_times[target]) = (0.005, F64(10).powi(@delay_power))
  match mistake {
    none => strengths[source][target] = 0.1
    some(:missing) => rates[target] += 0.1
    some(:wrong_source) => strengths[bystander][target] = 0.1
    some(:too_slow) => {
      strengths[source][target] = 0.1
      fade_times[target] *= 100.0
    }
  }

  Model(
    List.filled_by(@kind_count, kind => "kind {kind}"),
    rates.map(rate => rate / @unit()),
    strengths,
    fade_times.map(time => time * @unit()),
  )
}

test "a link that's far out fails the kind that follows, either way and on any time scale" (
  link: Link,
  mistake: Mistake,
) {
  (_, target, _) = link.roles()
  period = until(1500.0 * link.unit())
  pair = [link.model(none), link.model(mistake)]
  for at, truth in pair {
    check = check_fit(pair[1 - at], simulate_events(truth, period, link.seed).events, period)
    expect check.by_kind[target].p_value < 1e-6 and not check.passes()
  }
}

fn alarms_after_faults(background_rate: F64, strength: F64) -> Model {
  Model(["alarm", "fault"], [background_rate, 0.01], [[0.0, 0.0], [strength, 0.0]], [0.01, 0.01])
}

test "alarms at the very instant of their faults count against neither a link nor its lack" {
  period = until(300_000.0)
  faults = simulate_events(alarms_after_faults(0.0, 0.0), period, 1).events
  alarms = faults[..faults.size / 20].map(fault => Event { ..fault, kind: "alarm" })
  model = each(alarms_after_faults(5e-4, 0.0), alarms_after_faults(1e-6, 0.05))
  expect check_fit(model, each(faults + alarms, alarms + faults), period).passes()
}

test "a true link passes however coarse the times are beside its delay, and a false one fails" {
  period = until(1e6)
  step = each(0.001, 0.01, 0.1, 1.0)
  (linked, unlinked) = (alarms_after_faults(1e-5, 0.03), alarms_after_faults(3.1e-4, 0.0))
  is_true = each(true, false)
  events = simulate_events(if is_true { linked } else { unlinked }, period, 1).events
    .map(event => Event { ..event, time: step * (event.time / step).floor() })
  expect (check_fit(linked, events, period).by_kind[0].p_value > 0.05) == is_true
}

test "one alarm that all but ties with a fault passes, and several fail" {
  period = until(100_000.0)
  unlinked = alarms_after_faults(0.001, 0.0)
  events = simulate_events(unlinked, period, 1).events
  faults = events.filter(event => event.kind == "fault")
  count = each(1, 4)
  prompt = events_at(faults[..count].map(fault => fault.time + 1e-9), "alarm")
  expect check_fit(unlinked, events + prompt, period).passes() == (count == 1)
}

test "three prompt alarms are judged by their chance, for both tests of 48 windows" {
  model = Model(["alarm", "fault"], [0.1, 0.1], [[0.0, 0.0], [0.0, 0.0]], [1.0, 1.0])
  events = events_at([10.0, 30.0, 50.0], "fault") + events_at([10.001, 30.001, 50.001], "alarm")
  check = check_fit(model, events, until(60.0))

  // This is 96 * exp(3 - 0.01) * (0.01 / 3)^3.
  expect check.by_kind[0].p_value.is_near(0.000_070_705, 5e-10)
  expect check.p_value.is_near(0.000_141_41, 5e-9)
}
