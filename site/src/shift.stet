// The shift that's on the screen.
import ./calls
import ./night { Night }
import ./plan { Change, Plan }
import ./playback
import ./replay { Replay }
import ./triggers { Prescale, Trigger }

pub var replay = Replay(Night(1), Plan())

pub live night = @replay.night

pub live plan = @replay.plan
pub live crew_calls = calls.of_night(@night)
pub live detector = @replay.at(playback.now)
pub live untouched = Replay(@night, Plan())

// Changes a prescale from the playhead on.
pub fn set_prescale(trigger: Trigger, prescale: Prescale) {
  @replay.set(Change { at: playback.now, trigger, prescale })
}

pub fn take_back(change: Change) { @replay.take_back(change) }
