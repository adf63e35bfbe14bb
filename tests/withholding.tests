// Tests which fits get cascade sizes.

import hawkes { Event, Fading, Period, analyze, branching_ratio, cascade_sizes, fit }
import ./plain { Case, case_period, events_at }

const quickening_period = Period { start: 0.0, end: 41.0 }

// Each of these comes a little sooner than the last.
fn quickening() -> List<Event> {
  events_at(List.filled_by(100, at => 100.0 * (1.0 + F64(at + 1) / 200.0).ln()))
}

test "a boost that wasn't seen to fade gives no sizes" {
  fading = each(Fading.common, :per_kind)
  model = fit(quickening(), quickening_period, fading)
  expect model.fade_times == [41.0] and model.strengths[0][0].is_near(0.474, 0.0005)
  expect cascade_sizes(model) is none
  expect analyze(quickening(), quickening_period, fading).cascade_sizes is none
}

test "a fit gets sizes exactly if it settles, and each boost that it fitted was seen to fade" (
  case: Case,
) {
  events = case.events()
  if events.is_empty() { return }

  for fading in [Fading.common, :per_kind, :fixed(case_period.length())] {
    model = fit(events, case_period, fading)
    var is_seen = true
    for row in model.strengths {
      for target, strength in row {
        is_at_limit = (model.fade_times[target] / case_period.length()).ln() >= -1e-5
        if strength > 0.0 and is_at_limit and fading is not :fixed(_) { is_seen = false }
      }
    }

    settles = branching_ratio(model) < 0.999_999_999
    expect (cascade_sizes(model) is not none) == (settles and is_seen)
  }
}
