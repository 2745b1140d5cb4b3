// How much of the physics has been kept. It's worked out from the detector's counts, which can't
// tell a rare event from a common one.
must not panic

import ./detector { Detector }
import ./triggers { Trigger }

// A percentage, in tenths of a point.
pub type Permille = Int where 0 <= it <= 1000

// Soft events are only for calibration, and have a goal of their own.
pub const counted_triggers: [Trigger; 4] = [:jet, :photon, :muon, :missing]

// How many of the real collisions that have fired a trigger were recorded.
pub fn share(detector: Detector, trigger: Trigger) -> Permille {
  spec real = detector.collisions(trigger)
  spec recorded = detector.collisions_recorded(trigger)
  claim if real > 0 { result * real <= 1000 * recorded < (result + 1) * real }

  // It reads 100.0% just when no collision has been missed.
  claim (result == 1000) == (recorded == real)

  if detector.collisions(trigger) == 0 { return 1000 }
  1000 * detector.collisions_recorded(trigger) / detector.collisions(trigger)
}

// The mean of the shares as they're shown, rounded down.
pub fn kept(detector: Detector) -> Permille {
  spec total = share(detector, :jet)
    + share(detector, :photon)
    + share(detector, :muon)
    + share(detector, :missing)
  claim 4 * result <= total < 4 * (result + 1)

  counted_triggers.sum(trigger => share(detector, trigger)) / counted_triggers.size
}
