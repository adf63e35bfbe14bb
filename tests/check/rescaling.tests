// Tests the rescaled times that the check gives. calendar.tests and earlier.tests, in the folder
// above, try them with those inputs.

import hawkes { check_fit }
import ../helpers/crowd { Crowd, crowd_period }
import ../helpers/plain { Case, case_period }

test "rescaled times agree with a sum over every pair" (case: Case) {
  model = case.model()
  events = case.events()
  for kind, found in check_fit(model, events, case_period).by_kind {
    times = events.filter(event => event.kind == found.kind).map(event => event.time).sorted()
    expect found.gaps.size == times.size and 0.0 <= found.p_value <= 1.0

    var clock = 0.0
    for at, gap in found.gaps + [found.final_silence] {
      clock += gap
      time = times.get(at) else case_period.end
      expect clock.is_near(plain.expected_count(model, events, kind, case_period.start, time), 1e-9)
    }
  }
}

test "many kinds' rescaled times agree with a sum over every pair" (crowd: Crowd) {
  (model, events) = (crowd.model(), crowd.events())
  by_kind = hawkes.check_fit(model, events, crowd_period).by_kind
  expect by_kind.map(found => found.kind) == model.kinds

  for kind, found in by_kind {
    expect found.gaps.size == events.count(event => event.kind == found.kind)

    var clock = found.final_silence
    for gap in found.gaps { clock += gap }
    expect clock.is_near(
      plain.expected_count(model, events, kind, crowd_period.start, crowd_period.end),
      1e-9,
    )
  }
}
