// Tests which fits get cascade sizes.

import hawkes { Event, Fading, Period, analyze, cascade_sizes, fit }
import ./plain { events_at }

const quickening_period = Period { start: 0.0, end: 41.0 }

// Each of these comes a little sooner than the last.
fn quickening() -> List<Event> {
  events_at(List.filled_by(100, at => 100.0 * (1.0 + F64(at + 1) / 200.0).ln()))
}

test "a boost that wasn't seen to fade gives no sizes" {
  fading = each(Fading.common, :per_kind)
  model = fit(quickening(), quickening_period, fading)
  expect model.fade_times == [41.0] and model.strengths[0][0].is_near(0.474, 0.0005)
  expect cascade_sizes(model) is none
  expect analyze(quickening(), quickening_period, fading).cascade_sizes is none
}
