// The shift that's on the screen: which night it is, what the trainee has changed in it, and
// whether it has been revealed. It knows nothing of the playhead.
must not panic

import ./calls
import ./night { Night, NightNumber }
import ./plan { Change, Plan }
import ./replay { Replay }
import ./saving

pub var replay = saved_replay(saving.last_night())

pub live night = @replay.night
pub live plan = @replay.plan
pub live crew_calls = calls.of_night(@night, @plan)
pub live untouched = Replay(@night, Plan())
pub live is_revealed = saving.of_night(@night.number).is_revealed()

fn saved_replay(number: NightNumber) -> Replay {
  Replay(Night(number), Plan.restored(saving.of_night(number).work.changes))
}

pub fn set(change: Change) {
  @replay.set(change)
  saving.set(@night.number, change)
}

pub fn take_back(change: Change) {
  @replay.take_back(change)
  saving.take_back(@night.number, change)
}

pub fn open(number: NightNumber) {
  saving.open(number)
  @replay = saved_replay(number)
}

pub fn start_over() {
  saving.erase(@night.number)
  @replay = copy @untouched
}

// Takes on what another tab has changed in this night.
pub fn catch_up() {
  if saving.of_night(@night.number).work.changes != @plan.changes {
    @replay = saved_replay(@night.number)
  }
}
