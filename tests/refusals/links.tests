// Tests what's refused in the links.

import hawkes { Event, Link, Period, analyze, family_trees, likely_causes }
import ../helpers/inputs { events_at }
import ../helpers/links { Pick, bursty, certain, good_links, links_of, two_bursts }
import ../helpers/refusals { from_each }

const calls = 3

// What each call says is wrong.
fn refusals(events: [Event], links: [Link]) -> List<Text> {
  var said = List<Text>()
  _ = likely_causes(bursty(), events, links: links) catch e { said.push("{e}") }
  _ = family_trees(bursty(), events, links: links) catch e { said.push("{e}") }
  _ = analyze(events, Period { start: 0.0, end: 10.0 }, links: links) catch e { said.push("{e}") }
  said
}

test "a position that isn't in the list is refused" {
  position = each(5, -1, Int.max_value(), Int.min_value())
  expect refusals(two_bursts(), links_of([(1, 0), (position, 0)]))
    == from_each(calls, "the event of link 1 isn't in the list of events")
  expect refusals(two_bursts(), links_of([(1, 0), (4, position)]))
    == from_each(calls, "the parent of link 1 isn't in the list of events")
}

test "a link is refused when there are no events" {
  expect likely_causes(bursty(), [], links: links_of([(0, 0)])) fails :link_event_not_listed(0)
}

test "two links that give one event different parents are refused" {
  expect refusals(two_bursts(), links_of([(2, 0), (2, 1)]))
    == from_each(calls, "links 0 and 1 give one event different parents")
  expect refusals(two_bursts(), links_of([(4, 3), (2, 0), (1, 0), (2, 1), (2, 0), (4, 3)]))
    == from_each(calls, "links 3 and 4 give one event different parents")
}

test "a parent that's later, at the same instant or the event itself is refused" {
  events = events_at([1.0, -0.0, 0.0, 1.0, 2.0])
  bad = each((1, 0), (3, 0), (0, 3), (2, 1), (3, 3), (0, 4))
  expect refusals(events, links_of([(4, 0), bad]))
    == from_each(calls, "the parent of link 1 isn't strictly earlier than its event")
}

test "a time that isn't finite is blamed on its event, and not on a link" {
  events = events_at([1.0, each(F64.nan(), -F64.infinity())])
  expect refusals(events, links_of([(1, 0)]))
    == from_each(calls, "the time of event 1 isn't finite")
}

// This reaches beyond a list of five events at both ends.
type Position = Int where -1 <= it <= 5

test "a refusal names links that are wrong in the way that it says" (
  picks: List<(Pick, Pick)>,
  more_picks: List<(Pick, Pick)>,
  stray: (Position, Position)?,
) {
  events = events_at([3.0, 1.0, 2.0, 1.0, 4.0])
  var links = good_links(events, picks)
  if stray is some((event, parent)) { links.push(Link { event, parent }) }
  links += good_links(events, more_picks)

  causes = likely_causes(bursty(), events, links: links) catch problem {
    expect match problem {
      :link_event_not_listed(at) => events.get(links[at].event) is none
      :link_parent_not_listed(at) => events.get(links[at].parent) is none
      :link_parent_not_earlier(at) => events[links[at].parent].time >= events[links[at].event].time
      :conflicting_links(at, other) =>
        at < other and links[at].event == links[other].event and links[at] != links[other]
      else => false
    }

    return
  }

  for link in links {
    expect causes[link.event] == certain(link.parent)
    expect events[link.parent].time < events[link.event].time
  }
}
