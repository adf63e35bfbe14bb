// Tests the parents that the caller knows.

import hawkes { Cause, Event, Link, Model, likely_causes }
import ./plain { Case, events_at }
import ./plain_calendar { Plan, recorded }

fn bursty() -> Model { Model(["a"], [0.5], [[0.8]], [1.0]) }

fn two_bursts() -> List<Event> { events_at([1.0, 1.2, 1.5, 9.0, 9.1]) }

fn links_of(pairs: [(Int, Int)]) -> List<Link> {
  pairs.map(((event, parent)) => Link { event, parent })
}

fn certain(parent: Int) -> Cause {
  Cause { parent: Size(parent), probability: 1.0, background_probability: 0.0 }
}

test "with no links, every parent is a guess" {
  causes = likely_causes(bursty(), two_bursts(), links: [])
  expect causes.map(cause => cause.parent) == [none, 0, 1, none, 3]
  for event, probability in [1.0, 0.567_094, 0.375_602, 0.997_927, 0.591_006] {
    expect causes[event].probability.is_near(probability, 1e-6)
  }
}

test "a known parent is certain, and the other causes are as before" {
  (event, parent) = each((2, 0), (2, 1), (3, 1))
  var wanted = likely_causes(bursty(), two_bursts())
  wanted[event] = certain(parent)
  expect likely_causes(bursty(), two_bursts(), links: [Link { event, parent }]) == wanted
}

// Mail has a background rate and tickets have none, and nothing triggers anything.
fn inert() -> Model {
  Model(["mail", "ticket"], [1.0, 0.0], [[0.0, 0.0], [0.0, 0.0]], [1.0, 1.0])
}

fn mail_and_ticket() -> List<Event> { events_at([1.0], "mail") + events_at([2.0], "ticket") }

test "a known parent is certain even at a strength of 0" {
  expect likely_causes(inert(), mail_and_ticket(), links: links_of([(1, 0)]))[1] == certain(0)
}

// What each call says is wrong.
fn refusals(events: [Event], links: [Link]) -> List<Text> {
  var said = List<Text>()
  _ = likely_causes(bursty(), events, links: links) catch e { said.push("{e}") }
  said
}

fn from_each(message: Str) -> List<Text> { List.filled(1, "{message}") }

test "a position that isn't in the list is refused" {
  position = each(5, -1, Int.max_value(), Int.min_value())
  expect refusals(two_bursts(), links_of([(1, 0), (position, 0)]))
    == from_each("the event of link 1 isn't in the list of events")
  expect refusals(two_bursts(), links_of([(1, 0), (4, position)]))
    == from_each("the parent of link 1 isn't in the list of events")
}

test "a link is refused when there are no events" {
  expect likely_causes(bursty(), [], links: links_of([(0, 0)])) fails :link_event_not_listed(0)
}

test "two links that give one event different parents are refused" {
  expect refusals(two_bursts(), links_of([(2, 0), (2, 1)]))
    == from_each("links 0 and 1 give one event different parents")
  expect refusals(two_bursts(), links_of([(4, 3), (2, 0), (1, 0), (2, 1), (2, 0), (4, 3)]))
    == from_each("links 3 and 4 give one event different parents")
}

test "a parent that's later, at the same instant or the event itself is refused" {
  events = events_at([1.0, -0.0, 0.0, 1.0, 2.0])
  bad = each((1, 0), (3, 0), (0, 3), (2, 1), (3, 3), (0, 4))
  expect refusals(events, links_of([(4, 0), bad]))
    == from_each("the parent of link 1 isn't strictly earlier than its event")
}

test "a time that isn't finite is blamed on its event, and not on a link" {
  events = events_at([1.0, each(F64.nan(), -F64.infinity())])
  expect refusals(events, links_of([(1, 0)])) == from_each("the time of event 1 isn't finite")
}

// Picks a position in a short list.
type Pick = Int where 0 <= it < 64

// Gives some of the events a parent from among those before them.
fn good_links(events: [Event], picks: [(Pick, Pick)]) -> List<Link> {
  var links = List<Link>()
  if events.is_empty() { return links }

  positions = List<Int>.filled_by(events.size, event => event)
  for (event_pick, parent_pick) in picks {
    event = event_pick % events.size
    earlier = positions.filter(other => events[other].time < events[event].time)
    if earlier.is_empty() or links.any(link => link.event == event) { continue }
    links.push(Link { event, parent: earlier[parent_pick % earlier.size] })
  }

  links
}

test "links change only their own events' causes, however they're ordered or repeated" (
  case: Case,
  plan: Plan,
  picks: List<(Pick, Pick)>,
) {
  (model, calendar) = (plan.model(case, least: 0.0), plan.calendar())
  events = recorded(calendar, case.events())
  links = good_links(events, picks)
  causes = likely_causes(model, events, calendar, links)
  for event, guess in likely_causes(model, events, calendar) {
    given = links.first_where(link => link.event == event)
    expect causes[event] == if given is some(link) { certain(link.parent) } else { guess }
  }

  expect likely_causes(model, events, calendar, links.reversed()) == causes
  expect likely_causes(model, events, calendar, links + links) == causes
}

// This reaches beyond a list of five events at both ends.
type Position = Int where -1 <= it <= 5

test "a refusal names links that are wrong in the way that it says" (
  picks: List<(Pick, Pick)>,
  more_picks: List<(Pick, Pick)>,
  stray: (Position, Position)?,
) {
  events = events_at([3.0, 1.0, 2.0, 1.0, 4.0])
  var links = good_links(events, picks)
  if stray is some((event, parent)) { links.push(Link { event, parent }) }
  links += good_links(events, more_picks)

  causes = likely_causes(bursty(), events, links: links) catch problem {
    expect match problem {
      :link_event_not_listed(at) => events.get(links[at].event) is none
      :link_parent_not_listed(at) => events.get(links[at].parent) is none
      :link_parent_not_earlier(at) => events[links[at].parent].time >= events[links[at].event].time
      :conflicting_links(at, other) =>
        at < other and links[at].event == links[other].event and links[at] != links[other]
      else => false
    }

    return
  }

  for link in links {
    expect causes[link.event] == certain(link.parent)
    expect events[link.parent].time < events[link.event].time
  }
}
