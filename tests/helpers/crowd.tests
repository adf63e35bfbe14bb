// Generated cases with more kinds than a Case has, to try the slow version on.

import hawkes { Event, Model, Period }
import random

pub const crowd_period = Period { start: -5.0, end: 15.0 }

pub data Crowd { count: Int where 4 <= it <= 20, seed: u32 }

pub fn Crowd.model(self) -> Model {
  var rng = random.new(@seed)
  Model(
    List.filled_by(@count, kind => "kind {kind}"),
    List.filled_by(@count, _ => 0.05 + 0.1 * rng.float()),
    List.filled_by(
      @count,
      _ => List.filled_by(@count, _ => 3.0 * rng.float().powi(4) / F64(@count)),
    ),
    List.filled_by(@count, _ => 0.1 + rng.float()),
  )
}

// These come in bursts. They aren't simulated, since the model may grow without limit.
pub fn Crowd.events(self) -> List<Event> {
  var rng = random.new(Int(@seed) + 1), events = List<Event>()
  for _ in 0..@count {
    start = crowd_period.start + (crowd_period.length() - 1.0) * rng.float()
    for _ in 0..rng.between(1, 7) {
      events.push(Event { time: start + rng.float(), kind: "kind {rng.below(@count)}" })
    }
  }

  events
}
