// Tests a model's branching ratio and its cascade sizes.

import hawkes { Model, branching_ratio, cascade_sizes }
import math
import random
import ../helpers/inputs { faults_and_alarms, until }
import ../helpers/simulation { simulate_events }

fn model_of(strengths: [List<F64>]) -> Model {
  ones = List.filled(strengths.size, 1.0)
  Model(List.filled_by(strengths.size, kind => "kind {kind}"), ones, strengths, ones)
}

test "cascades that can be worked by hand" {
  expect cascade_sizes(model_of([[0.0]])) == [1.0]
  expect cascade_sizes(model_of([[0.75]])) == [4.0]
  expect branching_ratio(model_of([[0.75]])) == 0.75
  expect cascade_sizes(model_of([])) == []
}

test "a strength above 1 is fine if it doesn't feed back" {
  model = model_of([[0.0, 5.0], [0.0, 0.5]])
  expect branching_ratio(model) == 0.5
  expect cascade_sizes(model) == [11.0, 2.0]
  expect branching_ratio(model_of([[0.0, 0.0, 0.0], [9.0, 0.0, 0.0], [0.0, 9.0, 0.0]])) == 0.0
}

test "strengths below 1 can grow without limit together" {
  model = model_of([[0.6, 0.7], [0.7, 0.6]])
  expect branching_ratio(model).is_near(1.3, 1e-14)
  expect cascade_sizes(model) is none
}

test "one runaway kind withholds every size" {
  expect cascade_sizes(model_of([[0.1, 0.0], [0.0, each(1.0, 1.5, 1e308)]])) is none
}

test "a ratio of 1 is withheld however its strengths were rounded" {
  p = F64(each(1..20)) / 20.0
  q = F64(each(1..7)) / 7.0
  expect cascade_sizes(model_of([[p, 1.0 - p], [q, 1.0 - q]])) is none
  expect cascade_sizes(model_of([[0.999_999]])) is not none
}

test "a runaway cycle of extreme strengths is withheld" {
  expect cascade_sizes(model_of([
    [0.0, 1e-200, 0.0, 0.0],
    [0.0, 0.0, 1e300, 0.0],
    [0.0, 0.0, 0.0, 1e300],
    [1e-200, 0.0, 0.0, 0.0],
  ])) is none
}

type Eighths = Int where 0 <= it <= 9

// A process settles exactly when every principal minor of 1 - strengths is positive. With strengths
// in eighths, whole numbers decide that with no rounding.
fn settles(eighths: [[Eighths; 3]; 3]) -> Bool {
  m = List.filled_by(3, i => List.filled_by(3, j => 8 * Int(i == j) - eighths[i][j]))
  var determinant = 0
  for i in 0..3 {
    (j, k) = ((i + 1) % 3, (i + 2) % 3)
    if m[i][i] <= 0 or m[i][i] * m[j][j] - m[i][j] * m[j][i] <= 0 { return false }
    determinant += m[0][i] * (m[1][j] * m[2][k] - m[1][k] * m[2][j])
  }

  determinant > 0
}

test "sizes are given exactly when whole numbers say that the process settles" (
  eighths: [[Eighths; 3]; 3],
) {
  strengths = eighths.map(row => row.map(n => F64(n) / 8.0))
  found = cascade_sizes(model_of(strengths))
  expect (found is not none) == settles(eighths)

  // A cascade is its first event, and the cascades of that event's follow-ons.
  sizes = found else return
  for source, row in strengths {
    follow_ons = row[0] * sizes[0] + row[1] * sizes[1] + row[2] * sizes[2]
    expect sizes[source] >= 1.0 and sizes[source].is_near(1.0 + follow_ons, 1e-9)
  }
}

test "the ratio of two kinds is the larger root of their quadratic" (eighths: [Eighths; 4]) {
  [a, b, c, d] = eighths.map(n => F64(n) / 8.0) else panic("there are four")
  root = (a + d + ((a - d) * (a - d) + 4.0 * b * c).sqrt()) / 2.0
  expect branching_ratio(model_of([[a, b], [c, d]])).is_near(root, 1e-14)
}

test "a cycle through every kind is followed, however long it is" {
  count = each(4, 5, 6, 17, 70)
  stride = each(1, count - 1)
  strength = each(0.875, 1.0, 1.125)
  model = model_of(List.filled_by(count, source => List.filled_by(count, target => {
    if target == (source + stride) % count { strength } else { 0.0 }
  })))

  expect branching_ratio(model).is_near(strength, 1e-14)
  found = cascade_sizes(model)
  expect (found is not none) == (strength < 1.0)
  if found is some(sizes) { expect sizes.all(size => size.is_near(8.0, 1e-12)) }
}

// Each kind triggers up to `links` others, which the seed picks.
data Web { count: Int where 1 <= it <= 24, links: Int where 1 <= it <= 30, seed: u32 }

// Strengths whose rows all add up to a ratio have it as their branching ratio. Counting each kind
// in a unit of its own keeps that ratio, and makes the rows' totals anything.
fn Web.strengths(self, ratio: F64) -> List<List<F64>> {
  var rng = random.new(@seed)
  units = List.filled_by(@count, _ => F64(100).pow(rng.float()))
  units.map(unit => {
    var row = List.filled(@count, 0.0)
    for _ in 0..@links {
      target = rng.below(@count)
      row[target] += ratio / F64(@links) * unit / units[target]
    }

    row
  })
}

test "the ratio of many kinds is found, and decides whether sizes are given" (web: Web) {
  for ratio in [0.25, 0.999_999_99, 1.0, 1.000_000_01, 3.0] {
    model = model_of(web.strengths(ratio))
    expect branching_ratio(model).is_near(ratio, 1e-13)
    expect (cascade_sizes(model) is not none) == (ratio < 1.0)
  }
}

test "the cascades of many kinds are the sums of their generations" (web: Web) {
  strengths = web.strengths(0.75)
  var generation = List.filled(web.count, 1.0), totals = List.filled(web.count, 0.0)
  for _ in 0..150 {
    for kind, born in generation { totals[kind] += born }
    generation = strengths.map(row => math.dot(row, generation))
  }

  sizes = cascade_sizes(model_of(strengths)) else panic("this process settles")
  expect sizes.size == totals.size
  for kind, total in totals { expect sizes[kind].is_near(total, 1e-12 * total) }
}

// Stands for a power of 10 from 1e-308 to 1e308.
type Magnitude = Int where -14 <= it <= 14
type Place = Int where 0 <= it < 6

test "sizes add up, however extreme the strengths are" (links: List<(Place, Place, Magnitude)>) {
  // Each link is kept unless it makes the process run away.
  var strengths = List.filled(6, List.filled(6, 0.0))
  for (from, to, magnitude) in links {
    before = replace(edit strengths[from][to], F64(10).pow(F64(22 * magnitude)))
    sizes = cascade_sizes(model_of(strengths)) else {
      strengths[from][to] = before
      continue
    }

    // A size beyond the range of floats can't be added up.
    expect sizes.all(size => size >= 1.0)
    if sizes.has(F64.infinity()) { continue }

    for source, row in strengths {
      expect sizes[source].is_near(1.0 + math.dot(row, sizes), 1e-12 * sizes[source])
    }
  }
}

test "a huge cascade adds nothing to a kind that almost never leads to it" {
  sizes = cascade_sizes(model_of([
    [0.0, 0.0, 1e-200, 0.0],
    [1e-200, 0.0, 0.0, 0.0],
    [0.0, 0.0, 0.0, 1e308],
    [0.0, 0.0, 0.0, 0.0],
  ])) else panic("this process settles")
  expect sizes[1].is_near(1.0, 1e-12)
}

test "a size beyond the range of floats is infinity" {
  sizes = cascade_sizes(model_of([[0.0, 1e200, 0.0], [0.0, 0.0, 1e200], [0.0, 0.0, 0.0]]))
  expect sizes == [F64.infinity(), 1e200, 1.0]
}

test "cascades are as large as expected" {
  sample = simulate_events(faults_and_alarms(), until(200_000.0), 1)
  var roots = [0.0, 0.0], members = [0.0, 0.0], root_kinds = List<Size>()
  for event, parent in sample.parents {
    kind = if parent is some(earlier) {
      root_kinds[earlier]
    } else {
      Int(sample.events[event].kind == "fault")
    }

    root_kinds.push(kind)
    members[kind] += 1.0
    if parent is none { roots[kind] += 1.0 }
  }

  sizes = hawkes.cascade_sizes(faults_and_alarms()) else panic("this process settles")
  for kind, size in sizes {
    expect (members[kind] / roots[kind]).is_near(size, 0.04 * size)
  }
}
