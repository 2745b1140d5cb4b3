// The shift that's on the screen: which night it is, and what the trainee has changed in it.
must not panic

import ./calls
import ./night { Night, NightNumber }
import ./plan { Change, Plan }
import ./playback
import ./replay { Replay }
import ./saving
import ./triggers { Prescale, Trigger }

pub var replay = saved_replay(saving.last_night())

pub live night = @replay.night
pub live plan = @replay.plan
pub live crew_calls = calls.of_night(@night, @plan)
pub live detector = @replay.at(playback.now)
pub live untouched = Replay(@night, Plan())

fn saved_replay(number: NightNumber) -> Replay {
  Replay(Night(number), Plan.restored(saving.of_night(number).work.changes))
}

// Changes a prescale from the playhead on.
pub fn set_prescale(trigger: Trigger, prescale: Prescale) {
  change = Change { at: playback.now, trigger, prescale }
  @replay.set(change)
  saving.set(@night.number, change)
}

pub fn take_back(change: Change) {
  @replay.take_back(change)
  saving.take_back(@night.number, change)
}

pub fn open(number: NightNumber) {
  playback.pause()
  saving.open(number)
  @replay = saved_replay(number)
  playback.resume()
}

pub fn start_over() {
  saving.erase(@night.number)
  @replay = copy @untouched
  playback.resume()
}

// Takes on what another tab has changed in this night.
task catch_up {
  restart on saving.saves_by_other_tabs, playback.is_over

  if saving.of_night(@night.number).work.changes != @plan.changes {
    @replay = saved_replay(@night.number)
  }

  // A night that has been started over has no result to show.
  if playback.is_over and not playback.is_revealed { playback.resume() }
}
