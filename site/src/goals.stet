// What the run coordinator asks of a shift. The three goals pull against each other: prescales cut
// dead time, but they also cut the calibration sample or the physics.
must not panic

import ./clock { ticks_per_minute }
import ./detector { Detector }
import ./physics { Permille }
import ./triggers { Trigger }

// This is a twentieth of the night.
pub const dead_minutes_allowed = 24

// This is a little more than any night records when it's left untouched.
pub const calibration_wanted = 10_500

pub const physics_wanted: Permille = 880

pub type Verdict = open | met | missed

// This is rounded up to a tenth of a minute, so a missed goal never looks as if it was met.
pub fn dead_tenths(dead_ticks: Int) -> Int {
  claim (result - 1) * ticks_per_minute < 10 * dead_ticks <= result * ticks_per_minute

  dead_ticks.ceil_div(ticks_per_minute / 10)
}

pub fn dead_time(detector: Detector, is_over: Bool) -> Verdict {
  if detector.dead_ticks > dead_minutes_allowed * ticks_per_minute { return :missed }
  if is_over { :met } else { :open }
}

pub fn calibration(detector: Detector, is_over: Bool) -> Verdict {
  if detector.calibration() >= calibration_wanted { return :met }
  if is_over { :missed } else { :open }
}

// A share can rise as well as fall, so nothing is certain before 06:00.
pub fn physics_kept(detector: Detector, is_over: Bool) -> Verdict {
  claim (result == :open) == not is_over
  claim (result == :met) == (is_over and physics.kept(detector) >= 880)

  // A shift that gave up half of any kind of physics never passes.
  claim every trigger: Trigger {
    if result == :met and trigger != :soft { physics.share(detector, trigger) > 500 }
  }

  if not is_over { return :open }
  if physics.kept(detector) >= physics_wanted { :met } else { :missed }
}
