// The four things that can become of an event, and a count of each.
import ./clock { night_ticks }

pub table Fate | label: Str | meaning: Str {
  recorded     | "Recorded" | "Reached the buffer"
  rejected     | "Rejected" | "Fired no trigger"
  skipped      | "Skipped"  | "Dropped by a prescale"
  lost         | "Lost"     | "Met a full buffer"
}

// A count of something that happens at most once in a tick.
pub type Count = Int where 0 <= it <= night_ticks

pub data Tally { recorded: Count = 0, rejected: Count = 0, skipped: Count = 0, lost: Count = 0 }

pub fn Tally.count(self, fate: Fate) -> Int {
  match fate {
    :recorded => @recorded
    :rejected => @rejected
    :skipped => @skipped
    :lost => @lost
  }
}

pub fn Tally.total(self) -> Int { @recorded + @rejected + @skipped + @lost }

pub fn Tally.add(edit self, fate: Fate) {
  proved require @count(fate) < night_ticks
  claim every other: Fate {
    @count(other) == old @count(other) + (if other == fate { 1 } else { 0 })
  }

  match fate {
    :recorded => @recorded += 1
    :rejected => @rejected += 1
    :skipped => @skipped += 1
    :lost => @lost += 1
  }
}
