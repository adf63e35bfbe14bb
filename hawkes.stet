// Fits self-exciting Hawkes processes to typed event times. It separates background arrivals from
// follow-ons, and gives each event its likely cause.

pub module

import ./src/intensity
import ./src/model
import ./src/problem
import ./src/timeline

pub type Event = timeline.Event
pub type Period = timeline.Period
pub type Model = model.Model
pub type Problem = problem.Problem

// How well a model explains some events, for comparing it with another model. Higher is better, and
// it's negative infinity if an event came when the model gave its kind a rate of 0.
pub fn log_likelihood(model: Model, events: [Event], period: Period) -> F64 fails Problem {
  intensity.log_likelihood(model, events, period)
}
