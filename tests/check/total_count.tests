// Tests how the check judges a kind's count over the whole period.

import hawkes { check_fit }
import random
import ../helpers/inputs { events_at, until, untriggered }

test "a count is judged against all that the period should bring, even from its first instant" {
  events = events_at([each(0.0, 0.5, 1.0)])

  // This is 100 times 1e-4 * exp(1 - 1e-4).
  expect check_fit(untriggered([1e-4]), events, until(1.0)).p_value.is_near(0.027_180_100, 1e-9)
  expect check_fit(untriggered([1.0]), events, until(1.0)).passes()
}

test "a few events of a kind that should almost never come fail the check" {
  (kind_count, event_count) = each((1, 1), (5, 2), (40, 3))
  var rates = List.filled(kind_count, 0.0)
  rates[0] = each(1e-9, 0.0)
  events = events_at(List.filled_by(event_count, at => F64(at + 1)))
  expect not check_fit(untriggered(rates), events, until(10.0)).passes()
}

// The chance of just this many events from a steady rate.
fn chance_of(count: Int, expected: F64) -> F64 {
  var chance = (-expected).exp()
  for nth in 1..=count { chance *= expected / F64(nth) }
  chance
}

type KindCount = Int where 1 <= it <= 50
type EventCount = Int where 0 <= it <= 30

test "a number of events that has almost no chance fails, whatever the number of kinds" (
  kind_count: KindCount,
  event_count: EventCount,
  seed: u32,
) {
  var rng = random.new(seed), rates = List.filled(kind_count, 0.0)
  kind = rng.below(kind_count)
  name = untriggered(rates).kinds[kind]
  events = events_at(List.filled_by(event_count, _ => rng.float()), name)
  for power in -120..=24 {
    rates[kind] = F64(1.5).powi(power)
    if chance_of(event_count, rates[kind]) > 1e-10 { continue }
    expect not check_fit(untriggered(rates), events, until(1.0)).passes()
  }
}
