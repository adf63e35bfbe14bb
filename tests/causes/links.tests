// Tests the parents that the caller knows.

import hawkes {
  Analysis, Calendar, Cause, Event, Link, Model, Outage, Period, analyze, family_trees,
  likely_causes,
}
import ../helpers/inputs { events_at, shifts_from }
import ../helpers/links { Pick, bursty, certain, good_links, links_of, two_bursts }
import ../helpers/plain { Case, case_period }
import ../helpers/plain_calendar { Plan, recorded }

test "with no links, every parent is a guess" {
  causes = likely_causes(bursty(), two_bursts(), links: [])
  expect causes.map(cause => cause.parent) == [none, 0, 1, none, 3]
  for event, probability in [1.0, 0.567_094, 0.375_602, 0.997_927, 0.591_006] {
    expect causes[event].probability.is_near(probability, 1e-6)
  }
}

test "a known parent is certain, and the other causes are as before" {
  (event, parent) = each((2, 0), (2, 1), (3, 1))
  var wanted = likely_causes(bursty(), two_bursts())
  wanted[event] = certain(parent)
  expect likely_causes(bursty(), two_bursts(), links: [Link { event, parent }]) == wanted
}

test "a linked event moves to its known parent's children" {
  forest = family_trees(bursty(), two_bursts(), links: links_of([(2, 0)]))
  expect forest.causes[2] == certain(0)
  expect forest.children == [[1, 2], [], [], [4], []]
  expect forest.trees == [[0, 1, 2], [3, 4]]
}

test "a linked event brings its own follow-ons along" {
  forest = family_trees(bursty(), two_bursts(), links: links_of([(3, 1)]))
  expect forest.trees == [[0, 1, 2, 3, 4]] and forest.children[1] == [2, 3]
  expect forest.causes[4].parent == 3 and forest.causes[4].probability.is_near(0.591_006, 1e-6)
}

test "links use the caller's positions, and may repeat" {
  links = links_of([(2, 4), (1, 3), (2, 4)])
  forest = family_trees(bursty(), two_bursts().reversed(), links: links)
  expect forest.trees == [[4, 3, 2, 1, 0]]
  expect forest.children[4] == [3, 2] and forest.children[3] == [1]
}

// Mail has a background rate and tickets have none, and nothing triggers anything.
fn inert() -> Model {
  Model(["mail", "ticket"], [1.0, 0.0], [[0.0, 0.0], [0.0, 0.0]], [1.0, 1.0])
}

fn mail_and_ticket() -> List<Event> { events_at([1.0], "mail") + events_at([2.0], "ticket") }

test "a known parent is certain even at a strength of 0" {
  links = links_of([(1, 0)])
  expect likely_causes(inert(), mail_and_ticket(), links: links)[1] == certain(0)

  forest = family_trees(inert(), mail_and_ticket(), links: links)
  expect forest.trees == [[0, 1]] and forest.causes[1] == certain(0)
}

test "a link across shifts and an outage changes an analysis's trees, and nothing else" {
  (events, period) =
    (events_at([1.0, 3.0, 5.0, 7.0, 9.0, 21.0, 29.0]), Period { start: 0.0, end: 30.0 })
  calendar = Calendar {
    changes: shifts_from([(0.0, "day"), (10.0, "night"), (20.0, "day")]).changes,
    outages: [Outage { start: 22.0, end: 28.0 }],
  }

  linked = analyze(events, period, :fixed(0.01), calendar, links_of([(6, 0)]))
  expect linked.forest.trees == [[0, 6], [1], [2], [3], [4], [5]]
  expect linked
    == Analysis { ..analyze(events, period, :fixed(0.01), calendar), forest: linked.forest }

  expect linked.model.shifts == ["day", "night"] and linked.model.strengths == [[0.0]]
  expect linked.model.shift_rates[0][0].is_near(0.5, 1e-9) and linked.model.shift_rates[0][1] == 0.0
  expect linked.cascade_sizes == [1.0]
}

test "links change only their own events' causes, however they're ordered or repeated" (
  case: Case,
  plan: Plan,
  picks: List<(Pick, Pick)>,
) {
  (model, calendar) = (plan.model(case, least: 0.0), plan.calendar())
  events = recorded(calendar, case.events())
  links = good_links(events, picks)
  causes = likely_causes(model, events, calendar, links)
  for event, guess in likely_causes(model, events, calendar) {
    given = links.first_where(link => link.event == event)
    expect causes[event] == if given is some(link) { certain(link.parent) } else { guess }
  }

  expect likely_causes(model, events, calendar, links.reversed()) == causes
  expect likely_causes(model, events, calendar, links + links) == causes
}

fn root_of(causes: [Cause], event: Size) -> Size {
  var root = event
  while causes[root].parent is some(parent) { root = parent }
  root
}

test "an analysis's trees follow the links, and the rest of it ignores them" (
  case: Case,
  picks: List<(Pick, Pick)>,
) {
  events = case.events()
  if events.is_empty() { return }

  links = good_links(events, picks)
  linked = analyze(events, case_period, links: links)
  forest = linked.forest
  expect linked == Analysis { ..analyze(events, case_period), forest }
  expect forest.causes == likely_causes(linked.model, events, links: links)

  in_order =
    List<Size>.filled_by(events.size, event => event).sorted_by(event => events[event].time)
  roots = in_order.filter(event => forest.causes[event].is_background())
  expect forest.trees
    == roots.map(root => in_order.filter(event => root_of(forest.causes, event) == root))
  for parent, children in forest.children {
    expect children == in_order.filter(event => forest.causes[event].parent == parent)
  }
}
