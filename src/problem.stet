// The reasons for which a call can be refused.

// A number in a case is a position in the caller's list of events.
pub type Problem =
  | time_not_finite(Size)
  | unknown_kind(Size)
  | outside_period(Size)
  | invalid_period

Problem is Shown {
  fn text(self) -> Text {
    match self {
      :time_not_finite(event) => "the time of event {event} isn't finite"
      :unknown_kind(event) => "event {event} is of a kind that the model doesn't have"
      :outside_period(event) => "event {event} is outside the period observed"
      :invalid_period => "the period has to end after it starts, and have a finite length"
    }
  }
}
