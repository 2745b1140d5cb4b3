// What the run coordinator asks of a shift. The three goals pull against each other: prescales cut
// dead time, but they also cut the calibration sample or the physics.
must not panic

import ./clock { ticks_per_minute }
import ./detector { Detector }
import ./physics { Permille }
import ./triggers { Trigger }

// This is a twentieth of the night.
pub const dead_minutes_allowed = 24

// This is a little more than any night records when it's left untouched.
pub const calibration_wanted = 10_500

pub const physics_wanted: Permille = 880

pub type Goal = dead_time | calibration | physics_kept

// The goals' figures, whether so far, forecast, or as the difference that a change makes. They're
// kept as they're shown, so dead time is in tenths of a minute and physics in tenths of a point.
pub data Score { dead_time: Int, calibration: Int, physics_kept: Int }

pub type Verdict = open | met | missed

// This is rounded up to a tenth of a minute, so a missed goal never looks as if it was met.
pub fn dead_tenths(dead_ticks: Int) -> Int {
  claim (result - 1) * ticks_per_minute < 10 * dead_ticks <= result * ticks_per_minute

  dead_ticks.ceil_div(ticks_per_minute / 10)
}

pub fn score(detector: Detector) -> Score {
  claim result.dead_time == dead_tenths(detector.dead_ticks)
  claim result.calibration == detector.calibration()
  claim result.physics_kept == physics.kept(detector)

  // Rounding the dead time doesn't move its limit by a tick.
  claim result.meets(:dead_time) == (detector.dead_ticks <= 24 * ticks_per_minute)

  // A shift that gave up half of any kind of physics never passes.
  claim every trigger: Trigger {
    if result.meets(:physics_kept) and trigger != :soft { physics.share(detector, trigger) > 500 }
  }

  Score {
    dead_time: dead_tenths(detector.dead_ticks),
    calibration: detector.calibration(),
    physics_kept: physics.kept(detector),
  }
}

pub fn Score.figure(self, goal: Goal) -> Int {
  match goal {
    :dead_time => @dead_time
    :calibration => @calibration
    :physics_kept => @physics_kept
  }
}

// Whether a shift that ended with this score would meet a goal.
pub fn Score.meets(self, goal: Goal) -> Bool {
  // This never contradicts the rounded figure that's shown beside it.
  claim if goal == :dead_time { result == (@dead_time <= 240) }
  claim if goal == :calibration { result == (@calibration >= 10_500) }
  claim if goal == :physics_kept { result == (@physics_kept >= 880) }

  match goal {
    :dead_time => @dead_time <= 10 * dead_minutes_allowed
    :calibration => @calibration >= calibration_wanted
    :physics_kept => @physics_kept >= physics_wanted
  }
}

// Dead time and Soft events only ever grow, so each can be certain early. A share can rise as well
// as fall, so physics kept never is.
pub fn Score.verdict(self, goal: Goal, is_over: Bool) -> Verdict {
  claim if goal == :physics_kept { (result == :open) == not is_over }
  claim if goal == :physics_kept { (result == :met) == (is_over and @physics_kept >= 880) }

  if @meets(goal) {
    if is_over or goal == :calibration { :met } else { :open }
  } else {
    if is_over or goal == :dead_time { :missed } else { :open }
  }
}
