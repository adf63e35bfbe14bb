// Fits self-exciting Hawkes processes to typed event times. It separates background arrivals from
// follow-ons, and gives each event its likely cause.

pub module

import ./src/model
import ./src/problem
import ./src/timeline

pub type Event = timeline.Event
pub type Period = timeline.Period
pub type Model = model.Model
pub type Problem = problem.Problem
