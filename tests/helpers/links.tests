// A small record, and ways to link its events or those of any other.

import hawkes { Cause, Event, Link, Model }
import ./inputs { events_at }

pub fn bursty() -> Model { Model(["a"], [0.5], [[0.8]], [1.0]) }

pub fn two_bursts() -> List<Event> { events_at([1.0, 1.2, 1.5, 9.0, 9.1]) }

pub fn links_of(pairs: [(Int, Int)]) -> List<Link> {
  pairs.map(((event, parent)) => Link { event, parent })
}

pub fn certain(parent: Int) -> Cause {
  Cause { parent: Size(parent), probability: 1.0, background_probability: 0.0 }
}

// Picks a position in a short list.
pub type Pick = Int where 0 <= it < 64

// Gives some of the events a parent from among those before them.
pub fn good_links(events: [Event], picks: [(Pick, Pick)]) -> List<Link> {
  var links = List<Link>()
  if events.is_empty() { return links }

  positions = List<Int>.filled_by(events.size, event => event)
  for (event_pick, parent_pick) in picks {
    event = event_pick % events.size
    earlier = positions.filter(other => events[other].time < events[event].time)
    if earlier.is_empty() or links.any(link => link.event == event) { continue }
    links.push(Link { event, parent: earlier[parent_pick % earlier.size] })
  }

  links
}
