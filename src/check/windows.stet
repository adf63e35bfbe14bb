// Counts the events of a target kind that come soon after each kind's, including its own.
//
// A window opens at each event of a source kind. It closes after a set length on the target's
// rescaled clock, or at the source's next event if that's sooner. So the time that it's open is the
// number of events that the model expects in it, whatever else is boosting them.

import ../timeline { Timeline }
import ./arrivals { Arrival }
import ./tally { Tally }

// Nothing says how soon is soon, so the lengths double from 2^-32 to 2^15. The shortest expects
// less than one event after a billion sources.
const shortest_power = -32
const length_count = 48

// The totals over all the windows of each length after the target's own events, and the same for
// each other kind.
pub data Windows { own: List<Tally> = [], others: List<Tally> = [] }

// The waits from a source's event to its next, and the target's events, that one length of window
// is the first to hold. The tally's `expected` is the total of those waits.
data Band { wait_count: Size = 0, tally: Tally = Tally {} }

// `arrivals` are the target's. `clock` has its rescaled time at each entry, and then at the
// period's end.
pub fn after_each_kind(
  timeline: Timeline,
  target: Size,
  arrivals: [Arrival],
  clock: [F64],
) -> Windows {
  require clock.size == timeline.entries.size + 1

  // The last band has what's too long for any window.
  var bands = List.filled(timeline.kind_count, List.filled(length_count + 1, Band {}))
  add_waits(edit bands, timeline, clock)
  add_events(edit bands, timeline, target, arrivals, clock)

  var windows = Windows {}
  windows.others.reserve(timeline.kind_count * length_count)
  for source, row in bands {
    edit list = if source == target { windows.own } else { windows.others }
    add_windows(edit list, row)
  }

  windows
}

fn add_waits(edit bands: [List<Band>], timeline: Timeline, clock: [F64]) {
  var next = List.filled(timeline.kind_count, clock[timeline.entries.size])
  for at, entry in reverse timeline.entries {
    wait = replace(edit next[entry.kind], clock[at]) - clock[at]
    edit band = bands[entry.kind][band_of(wait)]
    band.wait_count += 1
    band.tally.expected += wait
  }
}

fn add_events(
  edit bands: [List<Band>],
  timeline: Timeline,
  target: Size,
  arrivals: [Arrival],
  clock: [F64],
) {
  entries = timeline.entries

  // `latest` has the rescaled time of each other kind's last event among the first `seen_count`,
  // and of the target's last before the one in hand.
  var latest = List<F64?>.filled(timeline.kind_count, none), seen_count = 0
  for arrival in arrivals {
    while seen_count < entries.size and entries[seen_count].time <= arrival.time {
      source = entries[seen_count].kind
      if source != target { latest[source] = clock[seen_count] }
      seen_count += 1
    }

    (now, counted) = (clock[arrival.at], arrival.in_window())
    for source, last in latest {
      opened = last else continue
      bands[source][band_of(now - opened)].tally.add_events(counted)
    }

    latest[target] = now
  }
}

fn add_windows(edit windows: List<Tally>, bands: [Band]) {
  var held = Tally {}
  var longer_count = bands.sum(band => band.wait_count), length = F64(2).powi(shortest_power)
  for band in bands[..length_count] {
    held.expected += band.tally.expected
    held.add_events(band.tally)
    longer_count -= band.wait_count
    windows.push(Tally { ..held, expected: held.expected + F64(longer_count) * length })
    length *= 2.0
  }
}

// The position of the shortest window that's longer than a rescaled time.
fn band_of(rescaled: F64) -> Int {
  // This reads the float's exponent, since a logarithm for each event and kind would be slow.
  power_above = Int(rescaled.bits() >> 52) - 1022
  (power_above - shortest_power).clamp(0, length_count)
}
