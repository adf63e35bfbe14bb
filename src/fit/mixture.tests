import random

// Each row has the triggers' densities.
fn densities(trigger_count: Size, rows: [List<F64>]) -> Densities {
  var found = Densities { trigger_count }
  for row in rows { found.add_row(trigger => row[trigger]) }
  found
}

fn one_shift(rows: [List<F64>]) -> Mixture { Mixture { by_shift: [densities(rows[0].size, rows)] } }

fn guess_of(backgrounds: [F64], triggers: [F64]) -> BySource { BySource { backgrounds, triggers } }

test "a trigger that explains nothing gets exactly nothing" {
  counts = one_shift([[0.0], [0.5]]).likeliest_counts(guess_of([5.0], [5.0]))
  expect counts.backgrounds[0].is_near(2.0, 1e-9) and counts.triggers == [0.0]
}

test "a mixture that can be worked by hand" {
  // ln(a) + ln(a + 4 b) - a - b is largest at a = 4/3 and b = 2/3.
  mixture = one_shift([[0.0], [4.0]])
  counts = mixture.likeliest_counts(guess_of([0.0], [each(0.0, 1000.0)]))
  expect counts.backgrounds[0].is_near(4.0 / 3.0, 1e-9)
    and counts.triggers[0].is_near(2.0 / 3.0, 1e-9)
  expect mixture.log_likelihood(counts).is_near(F64(16.0 / 3.0).ln() - 2.0, 1e-9)
}

test "triggers that can't be told apart still share out the events" {
  counts = one_shift([[7.0, 7.0]]).likeliest_counts(guess_of([0.0], [0.0, 0.0]))
  expect counts.backgrounds == [0.0] and math.sum(counts.triggers).is_near(1.0, 1e-9)
}

test "a density too large to square is refused" {
  expect one_shift([[1e200]]).likeliest_counts(guess_of([1.0], [0.0])) fails :overflow
}

test "the shortfall is that of the best trigger, and 0 once one is worth adding" {
  expect one_shift([[0.0, 1.0], [0.5, 0.5]]).shortfall() == 0.25
  expect one_shift([[0.0], [2.5]]).shortfall() == 0.0
}

test "each shift's background explains its own events, and one with no events gets nothing" {
  mixture = Mixture {
    by_shift: [densities(1, [[0.5]]), densities(1, []), densities(1, [[0.0], [0.5]])],
  }

  counts = mixture.likeliest_counts(guess_of([5.0, each(0.0, 5.0), 0.0], [5.0]))
  expect counts.backgrounds[0].is_near(1.0, 1e-9) and counts.backgrounds[2].is_near(2.0, 1e-9)
  expect counts.backgrounds[1] == 0.0 and counts.triggers == [0.0] and mixture.shortfall() == 0.25
}

// Whether the log likelihood is level in each count, or slopes down from a count of 0.
fn has_no_way_up(mixture: Mixture, counts: BySource) -> Bool {
  var background_slopes = counts.backgrounds.map(_ => -1.0)
  var trigger_slopes = counts.triggers.map(_ => -1.0)
  for shift, rows in mixture.by_shift {
    for row in rows.cells.chunks(1 + rows.trigger_count) {
      rate = counts.backgrounds[shift] + math.dot(row[1..], counts.triggers)
      background_slopes[shift] += 1.0 / rate
      for trigger, density in row[1..] { trigger_slopes[trigger] += density / rate }
    }
  }

  slopes = background_slopes + trigger_slopes
  every source, count in counts.backgrounds + counts.triggers {
    count >= 0.0 and slopes[source] < 1e-6 and (count * slopes[source]).abs() < 1e-6
  }
}

// Stands for 0, or for a power of 4 from about 1e-12 to 1e12.
type Magnitude = Int where -20 <= it <= 20
type Rows = List<[Magnitude?; 4]> where it.size > 0

fn amount(magnitude: Magnitude?) -> F64 { magnitude.map(power => F64(4).powi(power)) else 0.0 }

test "no count can be changed for the better" (rows: Rows, background: u8, triggers: [u8; 4]) {
  mixture = one_shift(rows.map(row => row.map(amount)))
  counts = mixture.likeliest_counts(guess_of([F64(background)], triggers.map(count => F64(count))))
  expect counts.total().is_near(F64(rows.size), 1e-6) and has_no_way_up(mixture, counts)
}

type Guess = Int where 0 <= it <= 3

test "no count can be changed for the better, in any shift" (
  shifts: List<(List<[Magnitude?; 3]>, Guess)>,
  guess: [u8; 3],
) {
  by_shift = shifts.map(((rows, _)) => densities(3, rows.map(row => row.map(amount))))
  if by_shift.all(rows => rows.cells.is_empty()) { return }

  mixture = Mixture { by_shift }
  start = guess_of(shifts.map(((_, count)) => F64(count)), guess.map(count => F64(count)))
  expect has_no_way_up(mixture, mixture.likeliest_counts(start))
}

// Thousands of shifts with a few events each. The triggers explain some share of the events far
// better than a background does, so any number of backgrounds may end at 0.
data Crowd {
  shift_count: Int where 1000 <= it <= 3000,
  trigger_count: Int where 1 <= it <= 4,
  explained_tenths: Int where 0 <= it <= 10,
  guess: u16,
  seed: u32,
}

// A solver that treats the backgrounds like the triggers runs into a test's limit on steps.
test "thousands of shifts settle quickly, however many lose or regain their backgrounds" (
  crowd: Crowd,
) {
  var rng = random.new(crowd.seed)
  by_shift = List.filled_by(crowd.shift_count, _ => {
    var rows = Densities { trigger_count: crowd.trigger_count }
    for _ in 0..rng.below(4) {
      scale = if rng.below(10) < crowd.explained_tenths { 30.0 } else { 0.3 }
      rows.add_row(_ => scale * rng.float() / F64(crowd.shift_count))
    }

    rows
  })

  mixture = Mixture { by_shift }
  start = guess_of(
    List.filled(crowd.shift_count, 0.0),
    List.filled(crowd.trigger_count, F64(crowd.guess)),
  )
  expect has_no_way_up(mixture, mixture.likeliest_counts(start))
}
