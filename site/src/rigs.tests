// Detectors and replays for the rules' tests to start from.
import ./detector { Detector }
import ./night { Crossing, Night }
import ./plan { Change, Plan }
import ./replay { Replay }
import ./triggers { Prescale }

// Unless it's given a rate, the readout is so slow that the buffer stays full after twelve events.
pub fn fed(crossings: [Crossing], prescale: Prescale = 1, readout_rate: Int = 1) -> Detector {
  var detector = Detector()
  for crossing in crossings { detector = detector.ticked(crossing, prescale, readout_rate) }
  detector
}

// A night that's run once, under changes that are read as a save's are.
pub fn replay_of(changes: [Change], night: Int = 1) -> Replay {
  Replay(Night(night), Plan.restored(changes))
}

// The first night after she has made each change in turn, which runs the rest of it again.
pub fn after_making(changes: [Change]) -> Replay {
  var replay = replay_of([])
  for change in changes { replay.set(change) }
  replay
}
