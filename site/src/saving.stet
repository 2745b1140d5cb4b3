// What the browser keeps between visits. A night is always the same, so her changes are enough to
// bring back everything that came of them.
import json { Json }
import storage
import ./clock { Tick, night_ticks }
import ./night { NightNumber }
import ./plan { Change, Plan, are_in_order, clash }

pub data Bookmark { at: Tick = 0, has_reached_dawn: Bool = false }
pub data Progress { changes: List<Change> = [], bookmark: Bookmark = Bookmark {} }
data Saved { last_night: NightNumber = 1, nights: Map<Int, Progress> = Map() }
Saved is Json

pub var saves_by_other_tabs = 0

live slot = storage.slot("shifts", Saved {}, on.outside_change: @saves_by_other_tabs +%= 1)

pub fn last_night() -> NightNumber { @slot.value.last_night }

pub fn progress(night: NightNumber) -> Progress { @slot.value.nights.get(night) else Progress {} }

// A tab may be out of date. So each of these takes just what she did, and applies it to the newest
// save. None takes a tab's whole list of changes, or its idea of whether the night is revealed.

pub fn open(night: NightNumber) { @slot.change(saved => saved.last_night = night) }

pub fn set(night: NightNumber, change: Change) {
  @slot.change(saved => saved.nights.get_or_insert(night, Progress {}).set(change))
}

pub fn take_back(night: NightNumber, change: Change) {
  @slot.change(saved => saved.nights.get_or_insert(night, Progress {}).take_back(change))
}

pub fn move_to(night: NightNumber, moment: Tick) {
  @slot.change(saved => {
    saved.last_night = night
    saved.nights.get_or_insert(night, Progress {}).bookmark.move_to(moment)
  })
}

pub fn erase(night: NightNumber) {
  @slot.change(saved => {
    saved.last_night = night
    saved.nights[night] = Progress {}
  })
}

// Whether every change in a list that a plan saved is still there, but for one trigger and tick.
spec fn keeps_others(change: Change, was: [Change], now: [Change]) -> Bool {
  if are_in_order(was) {
    are_in_order(now) and every other in was { clash(other, change) or now.has(other) }
  }
}

fn Progress.set(edit self, change: Change) {
  claim keeps_others(change, old @changes, @changes) and @bookmark == old @bookmark

  var plan = Plan.restored(@changes)
  plan.set(change)
  @changes = plan.changes
}

fn Progress.take_back(edit self, change: Change) {
  claim keeps_others(change, old @changes, @changes) and @bookmark == old @bookmark

  var plan = Plan.restored(@changes)
  plan.take_back(change)
  @changes = plan.changes
}

fn Bookmark.move_to(edit self, moment: Tick) {
  claim @at == moment

  // Only dawn reveals a night, and what has been revealed can't be unseen by a rewind.
  claim @has_reached_dawn == (moment == night_ticks or old @has_reached_dawn)

  @at = moment
  if moment == night_ticks { @has_reached_dawn = true }
}
