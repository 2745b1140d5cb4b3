// The four things that can become of an event, and a count of each.

pub table Fate | label: Str | meaning: Str {
  recorded     | "Recorded" | "Reached the buffer"
  rejected     | "Rejected" | "Fired no trigger"
  skipped      | "Skipped"  | "Dropped by a prescale"
  lost         | "Lost"     | "Met a full buffer"
}

pub data Tally { recorded: Int = 0, rejected: Int = 0, skipped: Int = 0, lost: Int = 0 }

pub fn Tally.count(self, fate: Fate) -> Int {
  match fate {
    :recorded => @recorded
    :rejected => @rejected
    :skipped => @skipped
    :lost => @lost
  }
}

pub fn Tally.total(self) -> Int { @recorded + @rejected + @skipped + @lost }

pub fn Tally.add(edit self, fate: Fate) {
  claim every other: Fate {
    @count(other) == old @count(other) + (if other == fate { 1 } else { 0 })
  }

  match fate {
    :recorded => @recorded += 1
    :rejected => @rejected += 1
    :skipped => @skipped += 1
    :lost => @lost += 1
  }
}
