// Tests which fits get cascade sizes.

import hawkes {
  Calendar, Change, Fading, Model, Period, analyze, branching_ratio, cascade_sizes, fit,
  why_withheld,
}
import ../helpers/inputs { down, events_at, quickening, until }
import ../helpers/plain { Case, case_period }

const quickening_period = Period { start: 0.0, end: 41.0 }

test "a boost that wasn't seen to fade gives no sizes" {
  fading = each(Fading.common, :per_kind)
  model = fit(quickening(), quickening_period, fading)
  expect model.fade_times == [41.0] and model.strengths[0][0].is_near(0.474, 0.0005)
  expect cascade_sizes(model) is none and why_withheld(model) == :not_seen_to_fade
  expect analyze(quickening(), quickening_period, fading).cascade_sizes is none
}

test "a fit gets sizes exactly if it settles, and each boost that it fitted was seen to fade" (
  case: Case,
) {
  events = case.events()
  if events.is_empty() { return }

  for fading in [Fading.common, :per_kind, :fixed(case_period.length())] {
    model = fit(events, case_period, fading)
    var is_seen = true
    for row in model.strengths {
      for target, strength in row {
        is_at_limit = (model.fade_times[target] / case_period.length()).ln() >= -1e-5
        if strength > 0.0 and is_at_limit and fading is not :fixed(_) { is_seen = false }
      }
    }

    settles = branching_ratio(model) < 0.999_999_999
    expect (cascade_sizes(model) is not none) == (settles and is_seen)
  }
}

test "a fade time that the caller gave keeps its sizes, unless the process runs away" {
  fitted = fit(quickening(), quickening_period)
  model = each(
    fit(quickening(), quickening_period, :fixed(41.0)),
    Model(fitted.kinds, fitted.background_rates, fitted.strengths, fitted.fade_times),
  )

  expect cascade_sizes(model) is some([size]) and size.is_near(1.90, 0.005)
  expect why_withheld(model) is none

  slower = fit(quickening(), quickening_period, :fixed(410.0))
  expect cascade_sizes(slower) is none and why_withheld(slower) == :grows_without_limit
}

test "a fit with shifts gets its sizes back when its numbers are loaded as a new model" {
  calendar = Calendar { changes: [Change { time: 0.0, shift: "all" }] }
  fitted = fit(quickening(), quickening_period, calendar: calendar)
  expect cascade_sizes(fitted) is none and why_withheld(fitted) == :not_seen_to_fade

  loaded = Model.with_shifts(
    fitted.kinds, fitted.shifts, fitted.shift_rates, fitted.strengths, fitted.fade_times,
  )
  expect cascade_sizes(loaded) is some([size]) and size.is_near(1.90, 0.005)
}

test "a fade time at the limit withholds nothing if nothing triggers its kind" {
  clockwork = events_at(List.filled_by(100, at => F64(at + 1)))
  analysis = analyze(clockwork, Period { start: 0.0, end: 101.0 })
  expect analysis.model.fade_times == [101.0] and analysis.model.strengths == [[0.0]]
  expect analysis.cascade_sizes == [1.0]
}

test "growth without limit is the reason if both apply" {
  events = events_at(List.filled_by(100, at => F64(at + 1).ln()))
  model = fit(events, Period { start: -0.1, end: 4.61 })
  expect model.has_unseen_fade and why_withheld(model) == :grows_without_limit
}

test "each reason says what it is" {
  expect "{hawkes.Withheld.grows_without_limit}" == "the process grows without limit"
  expect "{hawkes.Withheld.not_seen_to_fade}" == "a boost wasn't seen to fade within the period"
}

test "a boost isn't seen to fade in an outage" {
  analysis = analyze(quickening(), until(1000.0), each(:common, :per_kind), down([(41.0, 1000.0)]))
  expect analysis.model.fade_times == [41.0]
  expect analysis.model.strengths[0][0].is_near(0.474, 0.0005)
  expect analysis.cascade_sizes is none and why_withheld(analysis.model) == :not_seen_to_fade
}
