// The parameters of a Hawkes process. The rate of a target kind is its background rate in the shift
// that's in force, plus this boost from each earlier event:
//
//     strengths[source][target] / fade_times[target] * exp(-age / fade_times[target])

import ./problem { Problem }

// Each list is in the order of `kinds`.
pub type Model {
  pub readonly kinds: List<Text>,

  // How many events of each kind arrive by themselves in one unit of time. It's empty if the model
  // has shifts, since no one rate would be right.
  pub readonly background_rates: List<F64>,

  // These are both empty for a steady model. shift_rates[kind][shift] is a background rate, with
  // each row in the order of `shifts`.
  pub readonly shifts: List<Text>,
  pub readonly shift_rates: List<List<F64>>,

  // strengths[source][target] is how many targets one source triggers directly, on average.
  pub readonly strengths: List<List<F64>>,

  // The mean delay from a parent to a follow-on of each kind.
  pub readonly fade_times: List<F64>,

  // Whether a fit's search stopped at its limit, for a kind that something triggers. A longer fade
  // time may then be likelier, with larger strengths.
  pub readonly has_unseen_fade: Bool = false,
}
  where background_rates.size == if shifts.is_empty() { kinds.size } else { 0 },
    shift_rates.size == if shifts.is_empty() { 0 } else { kinds.size },
    shift_rates.all(row => row.size == shifts.size),
    fade_times.size == kinds.size,
    strengths.size == kinds.size,
    strengths.all(row => row.size == kinds.size)
  claim every later, name in @kinds { not @kinds[..later].has(name) }
  claim every later, name in @shifts { not @shifts[..later].has(name) }
  claim every rate in @background_rates { rate >= 0.0 and rate.is_finite() }
  claim every row in @shift_rates {
    every rate in row { rate >= 0.0 and rate.is_finite() }
  }
  claim every row in @strengths {
    every strength in row { strength >= 0.0 and strength.is_finite() }
  }
  claim every time in @fade_times { time > 0.0 and time.is_finite() }

// Makes a steady model from parameters that you already have, such as those of an earlier fit.
pub fn Model.new(
  kinds: [Text],
  background_rates: [F64],
  strengths: [List<F64>],
  fade_times: [F64],
) -> Model fails Problem {
  if first_repeat(kinds) is some(name) { fail :repeated_kind(name) }
  if background_rates.size != kinds.size { fail :mismatched_sizes }
  check_boosts(kinds.size, strengths, fade_times)
  if not background_rates.all(is_amount) { fail :invalid_parameter }

  Model { kinds, background_rates, shifts: [], shift_rates: [], strengths, fade_times }
}

// Like `new`, with a row of background rates for each kind, which has one for each shift.
pub fn Model.with_shifts(
  kinds: [Text],
  shifts: [Text],
  shift_rates: [List<F64>],
  strengths: [List<F64>],
  fade_times: [F64],
) -> Model fails Problem {
  if first_repeat(kinds) is some(name) { fail :repeated_kind(name) }
  if first_repeat(shifts) is some(name) { fail :repeated_shift(name) }
  if shifts.is_empty() or shift_rates.size != kinds.size { fail :mismatched_shifts }
  if shift_rates.any(row => row.size != shifts.size) { fail :mismatched_shifts }
  check_boosts(kinds.size, strengths, fade_times)
  if not shift_rates.all(row => row.all(is_amount)) { fail :invalid_parameter }

  Model { kinds, background_rates: [], shifts, shift_rates, strengths, fade_times }
}

fn first_repeat(names: [Text]) -> Text? {
  claim (result is none) == every later, name in names { not names[..later].has(name) }

  var seen = Set<Text>()
  for at, name in names {
    invariant every other: Text { seen.has(other) == names[..at].has(other) }

    if seen.has(name) { return name }
    seen.add(name)
  }

  none
}

fn check_boosts(count: Size, strengths: [List<F64>], fade_times: [F64]) fails Problem {
  if fade_times.size != count { fail :mismatched_sizes }
  if strengths.size != count or strengths.any(row => row.size != count) { fail :mismatched_sizes }

  is_valid = strengths.all(row => row.all(is_amount))
    and fade_times.all(time => is_amount(time) and time > 0.0)
  if not is_valid { fail :invalid_parameter }
}

// Records that the fade times were fitted, by a search that couldn't see beyond `limit`.
internal fn Model.mark_search_limit(edit self, limit: F64) {
  require not limit.is_nan()

  claim @has_unseen_fade or @fades_before(limit)

  @has_unseen_fade = @strengths.any(row => {
    any target, strength in row { strength > 0.0 and @fade_times[target] >= limit }
  })
}

// Whether each kind that something triggers has a fade time under a limit.
internal spec fn Model.fades_before(self, limit: F64) -> Bool {
  every row in @strengths {
    every target, strength in row {
      if strength > 0.0 { @fade_times[target] < limit }
    }
  }
}

fn is_amount(number: F64) -> Bool { number >= 0.0 and number.is_finite() }

// A kind's background rate in a shift, or none if the model lacks either. A steady model has its
// one rate in every shift.
pub fn Model.background_rate(self, kind: Str, shift: Str) -> F64? {
  @rate_in(try @kinds.find(kind), if @shifts.is_empty() { 0 } else { try @shifts.find(shift) })
}

// Like `background_rate`, by position.
internal fn Model.rate_in(self, kind: Size, shift: Size) -> F64 {
  if @shifts.is_empty() { @background_rates[kind] } else { @shift_rates[kind][shift] }
}

// How many events of kind `to` one event of kind `from` triggers directly, on average. It's none if
// the model lacks either kind.
pub fn Model.strength(self, from: Str, to: Str) -> F64? {
  @strengths[try @kinds.find(from)][try @kinds.find(to)]
}

// What one event adds to the target's rate at the given age. An event only boosts later times, so
// that's 0 unless the age is above 0.
pub fn Model.boost(self, source: Size, target: Size, age: F64) -> F64 {
  require source < @kinds.size, target < @kinds.size, not age.is_nan()

  if age <= 0.0 { return 0.0 }

  // Dividing last keeps a boost that has faded from overflowing on the way.
  @strengths[source][target] * (-age / @fade_times[target]).exp() / @fade_times[target]
}
