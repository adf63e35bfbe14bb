// Finds what triggers what in 60 days of made-up incidents at a data center.

import csv
import hawkes { Analysis, Event, Forest, Model, Period }

const incident_log: Str = embed "incidents.csv"

data Incident { hour: F64, kind: Text }
Incident is csv.Csv

fn main() {
  incidents = csv.decode<Incident>(incident_log, ',')
  events = incidents.map(incident => Event { time: incident.hour, kind: incident.kind })

  // The period is all the time that was watched, including any quiet at its ends.
  analysis = hawkes.analyze(events, Period { start: 0.0, end: 60.0 * 24.0 })

  // The other answers mean little if the model doesn't fit, so look at the check first.
  verdict = if analysis.check.passes() { "fits" } else { "doesn't fit" }
  Console.print("The model {verdict} these {events.size} events.")

  print_strengths(analysis.model)
  print_cascades(analysis)
  print_largest_family(analysis.forest, events)
}

fn print_strengths(model: Model) {
  Console.print("\nHow many of each column one of each row triggers:")
  Console.print("".pad_end(12) + model.kinds.map(kind => kind.pad_start(12)).join(""))
  for source, row in model.strengths {
    cells = row.map(strength => strength.to_fixed(2).pad_start(12))
    Console.print(model.kinds[source].pad_end(12) + cells.join(""))
  }

  Console.print("A follow-on comes after {model.fade_times[0].to_fixed(2)} hours, on average.")
}

fn print_cascades(analysis: Analysis) {
  sizes = analysis.cascade_sizes else {
    reason = hawkes.why_withheld(analysis.model) else panic("sizes are only withheld for a reason")
    Console.print("\nThere are no cascade sizes, because {reason}.")
    return
  }

  Console.print("\nThe expected size of a cascade that starts with each kind:")
  for kind, size in sizes {
    Console.print(analysis.model.kinds[kind].pad_end(12) + size.to_fixed(2).pad_start(12))
  }
}

fn print_largest_family(forest: Forest, events: [Event]) {
  largest = forest.trees.max_by(members => members.size) else return
  Console.print("\nThe largest of {forest.trees.size} families, with the chance of each source:")

  var waiting = List<(Size, Size)>()
  waiting.push((largest[0], 0))
  while waiting.pop() is some((index, depth)) {
    event = events[index]
    percent = (100.0 * forest.causes[index].probability).to_fixed(0)
    Console.print("{"  ".repeat(depth)}{event.kind} at hour {event.time.to_fixed(2)} ({percent}%)")
    for child in reverse forest.children[index] { waiting.push((child, depth + 1)) }
  }
}
