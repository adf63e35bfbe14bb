// Gathers events into family trees, by following their likeliest parents.

import ./causes { Cause }
import ./timeline { Entry, Timeline }

// An event is named by its position in the caller's list.
pub type Forest {
  // Each event's likeliest source.
  pub readonly causes: List<Cause>,

  // Each event's direct follow-ons, in order of time.
  pub readonly children: List<List<Size>>,

  // The events of each tree, in order of time, so the first is its background event.
  pub readonly trees: List<List<Size>>,

  // Each event's position in `trees`.
  pub readonly tree_of: List<Size>,
}
  claim @children.size == @causes.size and @tree_of.size == @causes.size

  // Every event lies in exactly one tree, once, and the trees hold nothing else.
  claim every tree in @tree_of { tree < @trees.size }
  claim every tree, members in @trees {
    every event in 0..@tree_of.size { members.count_of(event) == Int(@tree_of[event] == tree) }
  }

  claim every members in @trees {
    members.size > 0 and members.all(event => event < @causes.size)
  }

  // A tree's first event is its only background event, and the rest have their parents in it.
  claim every event in 0..@causes.size { is_placed(@causes, @trees, @tree_of, event) }

  claim every parent, follow_ons in @children {
    every event, cause in @causes { follow_ons.count_of(event) == Int(cause.parent == parent) }
  }

pub fn gather(timeline: Timeline, take causes: List<Cause>) -> Forest {
  spec entries = timeline.entries

  proved require causes.size == entries.size
  proved require every at, entry in entries {
    if causes[entry.event].parent is some(parent) { is_among(entries, at, parent) }
  }

  claim identical(result.causes, old causes)

  var trees = List<List<Size>>(), tree_of = List<Size>.filled(causes.size, 0)
  for at, entry in timeline.entries {
    invariant every done in 0..at { is_placed(causes, trees, tree_of, entries[done].event) }

    invariant every tree, members in trees {
      every position, other in entries {
        members.count_of(other.event) == Int(position < at and tree_of[other.event] == tree)
      }
    }

    if causes[entry.event].parent is some(parent) {
      tree = tree_of[parent]
      tree_of[entry.event] = tree
      trees[tree].push(entry.event)
    } else {
      tree_of[entry.event] = trees.size
      trees.push([entry.event])
    }
  }

  Forest { children: children_of(timeline, causes), causes, trees, tree_of }
}

fn children_of(timeline: Timeline, causes: [Cause]) -> List<List<Size>> {
  require causes.size == timeline.entries.size

  claim result.size == causes.size
  claim every parent, follow_ons in result {
    every event, cause in causes { follow_ons.count_of(event) == Int(cause.parent == parent) }
  }

  var children = List.filled(causes.size, List<Size>())
  for at, entry in timeline.entries {
    invariant every parent, follow_ons in children {
      every position, other in timeline.entries {
        follow_ons.count_of(other.event)
          == Int(position < at and causes[other.event].parent == parent)
      }
    }

    if causes[entry.event].parent is some(parent) { children[parent].push(entry.event) }
  }

  children
}

// Whether the event is one of the first `count` entries.
spec fn is_among(entries: [Entry], count: Int, event: Int) -> Bool {
  any at, entry in entries { at < count and entry.event == event }
}

spec fn is_placed(causes: [Cause], trees: [List<Size>], tree_of: [Size], event: Int) -> Bool {
  if not (0 <= event < causes.size and tree_of.size == causes.size) { return false }

  tree = tree_of[event]
  tree < trees.size and trees[tree].size > 0 and match causes[event].parent {
    none => trees[tree][0] == event
    some(parent) => trees[tree][0] != event and parent < causes.size and tree_of[parent] == tree
  }
}
