// Where the labels of one trigger's changes go on its trace, so that none covers another.
must not panic

import ./clock { Tick, night_ticks, ticks_per_minute }
import ./plan { Change }

pub const row_count = 4

// How much of the night a label covers on the narrowest screen.
const label_ticks = 60 * ticks_per_minute

// A label has room as far as the next flag in its row, if there is one.
pub data Flag { change: Change, row: Int, next_in_row: Tick? = none }

// Each label takes the highest row that's clear, or else the one that has gone longest without one.
pub fn laid_out(changes: [Change]) -> List<Flag> {
  var flags = List<Flag>()
  for change in changes {
    // At the end of the night, the top row leads into the number beside the trace.
    var row = if change.at > night_ticks - label_ticks { 1 } else { 0 }
    for lower in 1..row_count {
      if clearance(flags, lower, change.at) > clearance(flags, row, change.at) { row = lower }
    }

    if flags.find_last_where(flag => flag.row == row) is some(previous) {
      flags[previous].next_in_row = change.at
    }

    flags.push(Flag { change, row })
  }

  flags
}

// How far back a row is clear from a moment, up to the width of a label.
fn clearance(flags: [Flag], row: Int, at: Tick) -> Int {
  previous = flags.last_where(flag => flag.row == row) else return label_ticks
  min(at - previous.change.at, label_ticks)
}
