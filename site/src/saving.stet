// What the browser keeps between visits. A night is always the same, so her changes are enough to
// bring back everything that came of them.
import json { Json }
import storage
import ./clock { Tick }
import ./night { NightNumber }
import ./plan { Change }

pub data Bookmark { at: Tick = 0, has_reached_dawn: Bool = false }
pub data Progress { changes: List<Change> = [], bookmark: Bookmark = Bookmark {} }
data Saved { last_night: NightNumber = 1, nights: Map<Int, Progress> = Map() }
Saved is Json

pub var saves_by_other_tabs = 0

live slot = storage.slot("shifts", Saved {}, on.outside_change: @saves_by_other_tabs +%= 1)

pub fn last_night() -> NightNumber { @slot.value.last_night }

pub fn progress(night: NightNumber) -> Progress { @slot.value.nights.get(night) else Progress {} }

pub fn save_changes(night: NightNumber, changes: [Change]) {
  @slot.change(saved => saved.nights.get_or_insert(night, Progress {}).changes = copy changes)
}

pub fn save_bookmark(night: NightNumber, bookmark: Bookmark) {
  @slot.change(saved => {
    saved.last_night = night
    saved.nights.get_or_insert(night, Progress {}).bookmark = bookmark
  })
}
