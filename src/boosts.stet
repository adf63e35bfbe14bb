// The arithmetic of one event's boost, which fades exponentially.

// The share of an event's follow-ons that are expected by the time that it has the given age.
pub fn faded_share(age: F64, fade_time: F64) -> F64 { -(-age / fade_time).expm1() }

// The logarithm of a boost. The boost itself underflows after about 745 fade times, and would then
// lose to a background rate of 0.
pub fn log_boost(strength: F64, fade_time: F64, age: F64) -> F64 {
  log_quotient(strength, fade_time) - age / fade_time
}

// Dividing first is more exact, as long as the quotient fits a float.
fn log_quotient(a: F64, b: F64) -> F64 {
  quotient = a / b
  if F64.smallest_normal() <= quotient < F64.infinity() { quotient.ln() } else { a.ln() - b.ln() }
}

// Even with rounding, a boost is no larger when it's older.
pub proof fn boosts_only_fade(strength: F64, fade_time: F64, younger: F64, older: F64) {
  require 0.0 < fade_time < F64.infinity(), 0.0 <= younger <= older

  claim log_boost(strength, fade_time, older) <= log_boost(strength, fade_time, younger)
    or log_boost(strength, fade_time, older).is_nan()

  more_leaves_less(log_quotient(strength, fade_time), younger / fade_time, older / fade_time)
}

proof fn more_leaves_less(whole: F64, less: F64, more: F64) {
  require 0.0 <= less <= more

  claim whole - more <= whole - less or (whole - more).is_nan()
}
