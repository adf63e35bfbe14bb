// The reasons for which a call can be refused.

// A number in a case is a position in the caller's list of events, or for an `earlier_` case, in
// the list of those from before the period. A `change` or an `outage` is a position in that
// list of the calendar's, and a `link` is one in the list of links.
pub type Problem =
  | time_not_finite(Size)
  | unknown_kind(Size)
  | outside_period(Size)
  | invalid_period
  | no_events
  | repeated_kind(Text)
  | mismatched_sizes
  | invalid_parameter
  | overflow
  | no_convergence
  | earlier_time_not_finite(Size)
  | earlier_unknown_kind(Size)
  | earlier_not_before_period(Size)
  | outage_not_finite(outage: Size)
  | invalid_outage(outage: Size)
  | inside_outage(event: Size, outage: Size)
  | no_watched_time
  | change_not_finite(change: Size)
  | simultaneous_changes(change: Size, other_change: Size)
  | before_first_change(event: Size, change: Size)
  | period_before_first_change(change: Size)
  | repeated_shift(Text)
  | mismatched_shifts
  | no_changes
  | unknown_shift(change: Size)
  | event_in_unknown_shift(event: Size, change: Size)
  | event_in_unwatched_shift(event: Size, change: Size)
  | link_event_not_listed(link: Size)
  | link_parent_not_listed(link: Size)
  | link_parent_not_earlier(link: Size)
  | conflicting_links(link: Size, other_link: Size)

Problem is Shown {
  fn text(self) -> Text {
    match self {
      :time_not_finite(event) => "the time of event {event} isn't finite"
      :unknown_kind(event) => "event {event} is of a kind that the model doesn't have"
      :outside_period(event) => "event {event} is outside the period observed"
      :invalid_period => "the period has to end after it starts, and have a finite length"
      :no_events => "there are no events to fit"
      :repeated_kind(name) => "the kind {name} is listed twice"
      :mismatched_sizes => "each kind needs a rate, a fade time, and a row and column of strengths"
      :invalid_parameter =>
        "rates and strengths have to be 0 or more, fade times above 0, and all of them finite"
      :overflow => "a rate or an expected count is too large for a float"
      :no_convergence => "the search for the likeliest parameters didn't settle"
      :earlier_time_not_finite(event) => "the time of earlier event {event} isn't finite"
      :earlier_unknown_kind(event) =>
        "earlier event {event} is of a kind that the model doesn't have"
      :earlier_not_before_period(event) => "earlier event {event} isn't before the period's start"
      :outage_not_finite(outage) => "the start or the end of outage {outage} isn't finite"
      :invalid_outage(outage) => "outage {outage} doesn't end after it starts"
      :inside_outage(event, outage) => "event {event} is inside outage {outage}"
      :no_watched_time => "the outages leave no watched time in the period"
      :change_not_finite(change) => "the time of change {change} isn't finite"
      :simultaneous_changes(change, other) => "changes {change} and {other} are at the same instant"
      :before_first_change(event, change) =>
        "event {event} is before change {change}, which is the first"
      :period_before_first_change(change) =>
        "the period starts before change {change}, which is the first"
      :repeated_shift(name) => "the shift {name} is listed twice"
      :mismatched_shifts => "there has to be a shift, and each kind needs a rate in each one"
      :no_changes => "the model has shifts, so it needs a calendar with changes"
      :unknown_shift(change) => "change {change} is to a shift that the model doesn't have"
      :event_in_unknown_shift(event, change) =>
        "event {event} is in the shift of change {change}, which the model doesn't have"
      :event_in_unwatched_shift(event, change) =>
        "event {event} is in the shift of change {change}, which has no watched time in the period"
      :link_event_not_listed(link) => "the event of link {link} isn't in the list of events"
      :link_parent_not_listed(link) => "the parent of link {link} isn't in the list of events"
      :link_parent_not_earlier(link) =>
        "the parent of link {link} isn't strictly earlier than its event"
      :conflicting_links(link, other) => "links {link} and {other} give one event different parents"
    }
  }
}
