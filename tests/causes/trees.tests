// Tests the family trees.

import hawkes { Model, family_trees }
import ../helpers/inputs { events_at }
import ../helpers/plain { Case }

test "families can interleave, and keep the caller's positions" {
  // Each kind triggers itself, and an a also triggers a c.
  model = Model(
    ["a", "b", "c"],
    [0.01, 0.01, 0.01],
    [[0.5, 0.0, 0.5], [0.0, 0.5, 0.0], [0.0, 0.0, 0.0]],
    [1.0, 1.0, 1.0],
  )

  events = events_at([1.0, 0.0, 50.0]) + events_at([1.5, 0.5], "b") + events_at([0.7, 2.0], "c")
  forest = family_trees(model, events)
  expect forest.trees == [[1, 5, 0, 6], [4, 3], [2]]
  expect forest.tree_of == [0, 0, 2, 1, 1, 0, 0]
  expect forest.children == [[6], [5, 0], [], [], [3], [], []]
}

test "no events make no trees" {
  expect family_trees(Model(["a"], [1.0], [[0.5]], [1.0]), []).trees.is_empty()
}

test "a long chain is one tree" {
  times = List.filled_by(50_000, index => F64(index))
  forest = family_trees(Model(["a"], [0.01], [[0.9]], [1.0]), events_at(times))
  expect forest.trees.size == 1 and forest.trees[0].size == 50_000
}

test "walking down from the roots meets every event once" (case: Case) {
  events = case.events()
  forest = family_trees(case.model(), events)

  expect forest.trees.map(members => events[members[0]].time).is_sorted()

  var met = List<Size>()
  for members in forest.trees {
    expect members.map(event => events[event].time).is_sorted()

    var family = List<Size>(), waiting: List<Size> = [members[0]]
    while waiting.pop() is some(event) {
      family.push(event)
      expect forest.children[event].map(child => events[child].time).is_sorted()
      waiting.extend(forest.children[event])
    }

    expect family.sorted() == members.sorted()
    met.extend(family)
  }

  expect met.sorted() == List<Size>.filled_by(events.size, event => event)
}
