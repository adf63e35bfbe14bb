// A slow version of the process that visits every pair of events, and small cases to try it on. It
// reads a model's parameters, and shares no calculation with the package.

import hawkes { Event, Model, Period }

pub fn kind_of(model: Model, event: Event) -> Size {
  model.kinds.find(event.kind) else panic("the model has every kind in a test")
}

pub fn boost(model: Model, source: Event, target: Size, time: F64) -> F64 {
  if source.time >= time { return 0.0 }
  pace = 1.0 / model.fade_times[target]
  model.strengths[kind_of(model, source)][target] * pace * (pace * (source.time - time)).exp()
}

pub fn rate(model: Model, events: [Event], target: Size, time: F64) -> F64 {
  var total = model.background_rates[target]
  for source in events { total += boost(model, source, target, time) }
  total
}

// The integral of the target's rate, from the start of the period to a time.
pub fn expected_count(model: Model, events: [Event], target: Size, start: F64, time: F64) -> F64 {
  var total = model.background_rates[target] * (time - start)
  for source in events {
    if source.time >= time { continue }
    left = ((source.time - time) / model.fade_times[target]).exp()
    total += model.strengths[kind_of(model, source)][target] * (1.0 - left)
  }

  total
}

pub fn log_likelihood(model: Model, events: [Event], period: Period) -> F64 {
  var total = 0.0
  for event in events {
    total += rate(model, events, kind_of(model, event), event.time).ln()
  }

  for kind in 0..model.kinds.size {
    total -= expected_count(model, events, kind, period.start, period.end)
  }

  total
}

// The likelihood is concave in the rates and strengths. So it's at its top if each one gains as
// much as it costs, or is 0 and would gain less.
pub fn is_at_top(parameter: F64, gain: F64, cost: F64) -> Bool {
  gain <= cost * 1.000_001 and (parameter == 0.0 or gain >= cost * 0.999_999)
}

// A generated case has few times and kinds, so that ties and events at the period's ends are
// common.
pub type Name = a | b | c
pub type Tick = Int where 0 <= it <= 20
pub type Level = Int where 0 <= it <= 8

// Where a period starts, on the ticks of a Case.
pub type Cut = Int where 0 <= it < 20

pub data Case {
  marks: List<(Tick, Name)>,
  rates: [Level; 3],
  strengths: [[Level; 3]; 3],
  fades: [Level; 3],
}

pub const case_period = Period { start: -2.0, end: 3.0 }

pub fn Case.events(self) -> List<Event> {
  @marks.map(((tick, name)) => Event { time: F64(tick) / 4.0 - 2.0, kind: name.name })
}

pub fn Case.model(self) -> Model {
  Model(
    ["a", "b", "c"],
    @rates.map(level => F64(level + 1) / 16.0),
    @strengths.map(row => row.map(level => F64(level) / 4.0)),
    @fades.map(level => F64(level + 1) / 4.0),
  )
}
