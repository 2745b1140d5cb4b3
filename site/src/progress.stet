// What's kept of one night. A night is always the same, so her changes are enough to bring back
// everything that came of them.
//
// A browser has no lock on its storage, so a window that writes a key can undo what another has
// just written there. Her work, the reveal and her place therefore have a key each, and watching
// never alters the first. Start over alters only that one: it begins a new attempt, in which the
// reveal and the place of any other attempt count for nothing.
//
// saving.stet writes just the keys that an update alters, with one exception. Once a write has
// failed, the night's next update of any kind tries it again, so watching may then write her work.
must not panic

import json { Json }
import ./clock { Tick, night_ticks }
import ./plan { Change, Plan, are_in_order, clash }

pub data Work { attempt: Int = 0, changes: List<Change> = [] }
Work is Json

// The attempt in which she has reached 06:00 and been shown the rare events, if there is one.
pub data Reveal { attempt: Int? = none }
Reveal is Json

pub data Place { attempt: Int = 0, at: Tick = 0 }
Place is Json

pub data Progress { work: Work, revealed: Reveal, place: Place }

pub fn Progress.is_revealed(self) -> Bool { @revealed.attempt == @work.attempt }

pub fn Progress.left_at(self) -> Tick {
  if @place.attempt == @work.attempt { @place.at } else { 0 }
}

// A tab may be out of date. So each of these has just what was done, and is applied to the newest
// save. None has a tab's whole list of changes, or its idea of whether the night is revealed.
pub type Update =
  | set(Change)
  | take_back(Change)
  | start_over
  | move(Tick)
  | play(to: Tick, begun_in_attempt: Int)

pub fn Progress.apply(edit self, update: Update) {
  // Watching leaves her work alone and never hides a night again. Her work leaves the rest alone.
  claim if update is :move(_) | :play(_, _) {
    @work == old @work and (@is_revealed() or not old @is_revealed())
  } else {
    @revealed == old @revealed and @place == old @place
  }

  claim match update {
    :set(change) | :take_back(change) =>
      keeps_others(change, old @work.changes, @work.changes) and @work.attempt == old @work.attempt
    :start_over => @work.changes.is_empty()
      and @left_at() == 0
      and not @is_revealed()
      and @work.attempt != old @work.attempt
    :move(moment) => has_moved(old self, self, moment)
    :play(moment, attempt) => if attempt == @work.attempt {
      has_moved(old self, self, moment)
    } else {
      self == old self
    }
  }

  match update {
    :set(change) => @work.set(change)
    :take_back(change) => @work.take_back(change)
    :start_over => @work = Work { attempt: @unused_attempt() }
    :move(moment) => @move_to(moment)
    :play(moment, attempt) => if attempt == @work.attempt { @move_to(moment) }
  }
}

// Only 06:00 reveals a night, and what has been revealed can't be unseen by a rewind.
spec fn has_moved(was: Progress, now: Progress, moment: Tick) -> Bool {
  now.left_at() == moment and now.is_revealed() == (moment == night_ticks or was.is_revealed())
}

fn Progress.move_to(edit self, moment: Tick) {
  @place = Place { attempt: @work.attempt, at: moment }
  if moment == night_ticks { @revealed = Reveal { attempt: @work.attempt } }
}

// It's the next one, unless damage to the work has left the other two keys ahead of it.
fn Progress.unused_attempt(self) -> Int {
  next = [@work.attempt +% 1, @work.attempt +% 2, @work.attempt +% 3]
  next.first_where(it => it != @place.attempt and it != @revealed.attempt) else never
}

// Whether every change in a list that a plan saved is still there, but for one trigger and tick.
spec fn keeps_others(change: Change, was: [Change], now: [Change]) -> Bool {
  if are_in_order(was) {
    are_in_order(now) and every other in was { clash(other, change) or now.has(other) }
  }
}

fn Work.set(edit self, change: Change) {
  var plan = Plan.restored(@changes)
  plan.set(change)
  @changes = plan.changes
}

fn Work.take_back(edit self, change: Change) {
  var plan = Plan.restored(@changes)
  plan.take_back(change)
  @changes = plan.changes
}
