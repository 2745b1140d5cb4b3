// The retired save, from when the page kept everything under one key. It's still read, and never
// written.
must not panic

import json { Json }
import ./clock { Tick }
import ./night { NightNumber }
import ./plan { Change }
import ./progress { Reveal, Place, Progress, Work }

data OldBookmark { at: Tick = 0, is_revealed: Bool = false }
OldBookmark is Json { is_revealed as "has_reached_dawn" }

data OldNight { changes: List<Change> = [], bookmark: OldBookmark = OldBookmark {} }

pub data OldSave { last_night: NightNumber = 1, nights: Map<Int, OldNight> = Map() }
pub OldSave is Json

// A night in today's form, as its first attempt. One that the old save lacks is a fresh night.
pub fn OldSave.progress(self, number: NightNumber) -> Progress {
  was = @nights.get(number) else OldNight {}
  Progress {
    work: Work { changes: was.changes },
    revealed: Reveal { attempt: if was.bookmark.is_revealed { 0 } else { none } },
    place: Place { at: was.bookmark.at },
  }
}
