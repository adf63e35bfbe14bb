// Checks the parents that the caller knows, and puts them in place of the model's guesses.

import ./causes { Cause }
import ./problem { Problem }
import ./timeline { Event }

// An event and its known parent, by their positions in the caller's list of events. They're Ints so
// that a negative one, such as a -1 for "not found", is refused like any other and doesn't panic.
pub data Link { event: Int, parent: Int }

// Gives each linked event its known parent. A rate doesn't depend on where the earlier events came
// from, so the other causes stand.
pub fn impose(links: [Link], events: [Event], take causes: List<Cause>) -> List<Cause>
    fails Problem {
  require causes.size == events.size

  claim succeeds == are_valid(links, events)
  claim if succeeds { result.size == events.size and are_obeyed(links, result) }
  claim if succeeds {
    every event, cause in old causes {
      give_parent_to(links, event) or identical(result[event], cause)
    }
  }

  for at, link in links {
    invariant every done in 0..at {
      any last in 0..at {
        links[last].event == links[done].event
          and causes[links[done].event].parent == links[last].parent
      }
    }

    if not (0 <= link.event < events.size) { fail :link_event_not_listed(at) }
    if not (0 <= link.parent < events.size) { fail :link_parent_not_listed(at) }
    if not (events[link.parent].time < events[link.event].time) {
      fail :link_parent_not_earlier(at)
    }

    causes[link.event] = Cause {
      parent: link.parent,
      probability: 1.0,
      background_probability: 0.0,
    }
  }

  // Each event now has the parent from its last link, so a link that doesn't hold is a conflict.
  for at, link in links {
    if causes[link.event].parent != link.parent {
      last = links.find_last_where(other => other.event == link.event) else panic("it was listed")
      fail :conflicting_links(at, last)
    }
  }

  causes
}

// Whether each link names two of the events, with the parent strictly earlier, and no event is
// given different parents.
pub spec fn are_valid(links: [Link], events: [Event]) -> Bool {
  every link in links {
    0 <= link.event < events.size
      and 0 <= link.parent < events.size
      and events[link.parent].time < events[link.event].time
      and every other in links {
        if other.event == link.event { other.parent == link.parent }
      }
  }
}

// Whether each linked event has its known parent, for certain.
pub spec fn are_obeyed(links: [Link], causes: [Cause]) -> Bool {
  every link in links {
    0 <= link.event < causes.size
      and causes[link.event].parent is some(parent)
      and parent == link.parent
      and causes[link.event].probability == 1.0
      and causes[link.event].background_probability == 0.0
  }
}

pub spec fn give_parent_to(links: [Link], event: Int) -> Bool {
  any link in links { link.event == event }
}
