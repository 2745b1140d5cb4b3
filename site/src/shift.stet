// The shift that's on the screen.
import ./night { Night }
import ./plan { Change, Plan }
import ./playback
import ./replay { Replay }
import ./triggers { Prescale, Trigger }

pub var replay = Replay(Night(1), Plan())

live night = @replay.night

pub live plan = @replay.plan
pub live detector = @replay.at(playback.now)
pub live untouched = Replay(@night, Plan())

// Changes a prescale from the playhead on.
pub fn set_prescale(trigger: Trigger, prescale: Prescale) {
  @replay.set(Change { at: playback.now, trigger, prescale })
}
