// Where each goal is heading. A replay has already been run to 06:00 under all of her changes, so
// a forecast only has to read its end.
must not panic

import ./clock { night_ticks }
import ./goals
import ./history { from_dusk }
import ./physics
import ./replay { Replay }

// Dead time and physics kept are in tenths of a minute and of a point, as they're shown.
pub data Forecast { figure: Int, is_on_course: Bool }
pub data Forecasts { dead: Forecast, soft: Forecast, physics: Forecast }

pub fn of_replay(replay: Replay) -> Forecasts {
  spec end = from_dusk(replay.night, replay.plan, night_ticks)
  claim result.dead.figure == goals.dead_tenths(end.dead_ticks)
  claim result.soft.figure == end.calibration()
  claim result.physics.figure == physics.kept(end)

  // A mark never contradicts the rounded figure beside it.
  claim result.dead.is_on_course == (result.dead.figure <= 240)
  claim result.soft.is_on_course == (result.soft.figure >= 10_500)
  claim result.physics.is_on_course == (result.physics.figure >= 880)
  claim terminates

  dawn = replay.at(night_ticks)
  Forecasts {
    dead: Forecast {
      figure: goals.dead_tenths(dawn.dead_ticks),
      is_on_course: goals.dead_time(dawn, is_over: true) == :met,
    },
    soft: Forecast {
      figure: dawn.calibration(),
      is_on_course: goals.calibration(dawn, is_over: true) == :met,
    },
    physics: Forecast {
      figure: physics.kept(dawn),
      is_on_course: goals.physics_kept(dawn, is_over: true) == :met,
    },
  }
}
