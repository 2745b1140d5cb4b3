// Where each goal is heading. A replay has already been run to 06:00 under all of her changes, so
// a forecast only has to read its end.
must not panic

import ./clock { Tick, night_ticks }
import ./goals
import ./history { from_dusk }
import ./physics
import ./rare
import ./replay { Replay }

// Dead time and physics kept are in tenths of a minute and of a point, as they're shown.
pub data Forecast { figure: Int, is_on_course: Bool }
pub data Forecasts { dead: Forecast, soft: Forecast, physics: Forecast }

pub fn of_replay(replay: Replay) -> Forecasts {
  spec end = from_dusk(replay.night, replay.plan, night_ticks)
  claim result.dead.figure == goals.dead_tenths(end.dead_ticks)
  claim result.soft.figure == end.calibration()
  claim result.physics.figure == physics.kept(end)

  // A mark never contradicts the rounded figure beside it.
  claim result.dead.is_on_course == (result.dead.figure <= 240)
  claim result.soft.is_on_course == (result.soft.figure >= 10_500)
  claim result.physics.is_on_course == (result.physics.figure >= 880)

  // It never asks which collisions are rare, so it can't give one away.
  claim rare.of_night never called
  claim terminates

  dawn = replay.at(night_ticks)
  Forecasts {
    dead: Forecast {
      figure: goals.dead_tenths(dawn.dead_ticks),
      is_on_course: goals.dead_time(dawn, is_over: true) == :met,
    },
    soft: Forecast {
      figure: dawn.calibration(),
      is_on_course: goals.calibration(dawn, is_over: true) == :met,
    },
    physics: Forecast {
      figure: physics.kept(dawn),
      is_on_course: goals.physics_kept(dawn, is_over: true) == :met,
    },
  }
}

// If she changes nothing more, each goal is met at 06:00 just when it was on course.
pub proof fn marks_come_true(replay: Replay) {
  spec told = of_replay(replay)
  spec dawn = replay.at(night_ticks)
  claim goals.dead_time(dawn, true) == foretold(told.dead)
  claim goals.calibration(dawn, true) == foretold(told.soft)
  claim goals.physics_kept(dawn, true) == foretold(told.physics)
}

spec fn foretold(forecast: Forecast) -> goals.Verdict {
  if forecast.is_on_course { :met } else { :missed }
}

// She's never told that a goal she has missed is on course, or that one she has met is off course.
pub proof fn no_verdict_is_contradicted(replay: Replay, now: Tick) {
  spec told = of_replay(replay)
  spec so_far = replay.at(now)
  claim if goals.dead_time(so_far, false) == :missed { not told.dead.is_on_course }
  claim if goals.calibration(so_far, false) == :met { told.soft.is_on_course }

  history.totals_only_grow(replay.night, replay.plan, now, night_ticks)
}
