import random

fn one_shift(source_count: Size, cells: [F64]) -> Mixture {
  Mixture { by_shift: [Densities { source_count, cells }] }
}

test "a source that explains nothing gets exactly nothing" {
  counts = one_shift(2, [1.0, 0.0, 1.0, 0.5]).likeliest_counts([5.0, 5.0])
  expect counts[0].is_near(2.0, 1e-9) and counts[1] == 0.0
}

test "a mixture that can be worked by hand" {
  // ln(a) + ln(a + 4 b) - a - b is largest at a = 4/3 and b = 2/3.
  densities = one_shift(2, [1.0, 0.0, 1.0, 4.0])
  counts = densities.likeliest_counts([0.0, each(0.0, 1000.0)])
  expect counts[0].is_near(4.0 / 3.0, 1e-9) and counts[1].is_near(2.0 / 3.0, 1e-9)
  expect densities.log_likelihood(counts).is_near(F64(16.0 / 3.0).ln() - 2.0, 1e-9)
}

test "sources that can't be told apart still share out the events" {
  counts = one_shift(3, [1.0, 7.0, 7.0]).likeliest_counts([0.0, 0.0, 0.0])
  expect counts[0] == 0.0 and (counts[1] + counts[2]).is_near(1.0, 1e-9)
}

test "a density too large to square is refused" {
  densities = one_shift(2, [1.0, 1e200])
  expect densities.likeliest_counts([1.0, 0.0]) fails :overflow
}

// Stands for 0, or for a power of 4 from about 1e-12 to 1e12.
type Magnitude = Int where -20 <= it <= 20
type Rows = List<[Magnitude?; 4]> where it.size > 0

fn amount(magnitude: Magnitude?) -> F64 { magnitude.map(power => F64(4).powi(power)) else 0.0 }

test "no count can be changed for the better" (rows: Rows, guess: [u8; 5]) {
  cells = rows.flat_map(row => [1.0] + row.map(amount))
  counts = one_shift(5, cells).likeliest_counts(guess.map(count => F64(count)))
  expect math.sum(counts).is_near(F64(rows.size), 1e-6)

  for source, count in counts {
    var slope = -1.0
    for row in cells.chunks(5) { slope += row[source] / math.dot(row, counts) }
    expect count >= 0.0 and slope < 1e-6 and (count * slope).abs() < 1e-6
  }
}

test "the shortfall is that of the best source, and 0 once one is worth adding" {
  weak = one_shift(3, [1.0, 0.0, 1.0, 1.0, 0.5, 0.5])
  expect weak.shortfall() == 0.25
  expect one_shift(2, [1.0, 0.0, 1.0, 2.5]).shortfall() == 0.0
}

test "each shift's background explains its own events, and one with no events gets nothing" {
  cells: List<List<F64>> = [[1.0, 0.5], [], [1.0, 0.0, 1.0, 0.5]]
  mixture = Mixture { by_shift: cells.map(own => Densities { source_count: 2, cells: own }) }
  counts = mixture.likeliest_counts([5.0, each(0.0, 5.0), 0.0, 5.0])
  expect counts[0].is_near(1.0, 1e-9) and counts[2].is_near(2.0, 1e-9)
  expect counts[1] == 0.0 and counts[3] == 0.0 and mixture.shortfall() == 0.25
}

fn is_at_top(mixture: Mixture, counts: [F64]) -> Bool {
  shift_count = mixture.by_shift.size
  var slopes = List.filled(counts.size, -1.0)
  for shift, rows in mixture.by_shift {
    for row in rows.cells.chunks(rows.source_count) {
      rate = counts[shift] + math.dot(row[1..], counts[shift_count..])
      slopes[shift] += 1.0 / rate
      for source, density in row[1..] { slopes[shift_count + source] += density / rate }
    }
  }

  every source, count in counts {
    count >= 0.0 and slopes[source] < 1e-6 and (count * slopes[source]).abs() < 1e-6
  }
}

type Guess = Int where 0 <= it <= 3

test "no count can be changed for the better, in any shift" (
  shifts: List<(List<[Magnitude?; 3]>, Guess)>,
  guess: [u8; 3],
) {
  by_shift = shifts.map(((rows, _)) => {
    Densities { source_count: 4, cells: rows.flat_map(row => [1.0] + row.map(amount)) }
  })

  if by_shift.all(rows => rows.cells.is_empty()) { return }

  mixture = Mixture { by_shift }
  start = shifts.map(((_, count)) => F64(count)) + guess.map(count => F64(count))
  expect is_at_top(mixture, mixture.likeliest_counts(start))
}

// Thousands of shifts with a few events each. The sources explain some share of the events far
// better than a background does, so any number of backgrounds may end at 0.
data Crowd {
  shift_count: Int where 1000 <= it <= 3000,
  trigger_count: Int where 1 <= it <= 4,
  explained_tenths: Int where 0 <= it <= 10,
  guess: u16,
  seed: u32,
}

// A solver that treats the backgrounds like the other sources runs into a test's limit on steps.
test "thousands of shifts settle quickly, however many lose or regain their backgrounds" (
  crowd: Crowd,
) {
  var rng = random.new(crowd.seed)
  by_shift = List.filled_by(crowd.shift_count, _ => {
    var cells = List<F64>()
    for _ in 0..rng.below(4) {
      scale = if rng.below(10) < crowd.explained_tenths { 30.0 } else { 0.3 }
      cells.push(1.0)
      for _ in 0..crowd.trigger_count { cells.push(scale * rng.float() / F64(crowd.shift_count)) }
    }

    Densities { source_count: crowd.trigger_count + 1, cells }
  })

  mixture = Mixture { by_shift }
  start = List.filled(crowd.shift_count, 0.0) + List.filled(crowd.trigger_count, F64(crowd.guess))
  expect is_at_top(mixture, mixture.likeliest_counts(start))
}
