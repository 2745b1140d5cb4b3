// Where each goal is heading, if the prescales at the playhead are held until 06:00. The
// forecasts are the score that she would then have, and a goal is on course if that meets it.
must not panic

import ./clock { Tick, moved, night_ticks, ticks_per_minute }
import ./detector { Detector }
import ./goals { Goal, Score, Verdict }
import ./history { from_dusk, later_choices_do_not_matter }
import ./night { Night }
import ./physics
import ./plan { Plan, agree_before }
import ./rare
import ./replay { Replay }

// The forecasts at a moment. This is the definition, and the rules below are proved of it.
spec fn told_at(night: Night, plan: Plan, now: Tick) -> Score {
  goals.score(from_dusk(night, plan.held_from(now), night_ticks))
}

// This much of the night takes a small part of a frame to run.
const stride = 60 * ticks_per_minute

// A night that's being run on to 06:00 under held prescales, a stride at a time.
pub type Projection { night: Night, held: Plan, detector: Detector }
  claim from_dusk(@night, @held, @detector.ticks) == @detector
  claim every method { @night == old @night and @held == old @held }

// The replay has already been run as far as her next change, which is often all the way.
pub fn Projection.new(replay: Replay, now: Tick) -> Projection {
  claim result.night == replay.night and result.held == replay.plan.held_from(now)
  claim rare.of_night never called
  claim terminates

  (held, parting) = (replay.plan.held_from(now), replay.plan.next_change(now))

  // Up to there the two plans agree, so their detectors do too.
  proof later_choices_do_not_matter(replay.night, replay.plan, held, parting)
  Projection { night: replay.night, held, detector: replay.at(parting) }
}

pub fn Projection.is_done(self) -> Bool { @detector.ticks == night_ticks }

pub fn Projection.advance(edit self) {
  claim @is_done() or @detector.ticks > old @detector.ticks
  claim rare.of_night never called
  claim terminates

  from = @detector.ticks
  @detector = history.run(@detector, @night, @held, from, moved(from, stride))
}

// This is the only way to read forecasts, so none can be shown where it isn't true.
pub fn Projection.forecasts_for(self, night: Night, plan: Plan, now: Tick) -> Score? {
  claim if result is some(told) { told == told_at(night, plan, now) }
  claim if @is_done() and @night == night and @held == plan.held_from(now) { result is not none }
  claim rare.of_night never called
  claim terminates

  if not @is_done() or @held != plan.held_from(now) or @night != night { return none }
  goals.score(@detector)
}

// Whatever she changes or takes back after a moment, that moment's forecasts stay as they were.
pub proof fn no_later_change_matters(night: Night, a: Plan, b: Plan, now: Tick) {
  require agree_before(a, b, now + 1)
  claim told_at(night, a, now) == told_at(night, b, now)

  later_choices_do_not_matter(night, a.held_from(now), b.held_from(now), night_ticks)
}

// From her last change on, each forecast is its goal's figure at 06:00, and the goal is then met
// just when it was on course.
pub proof fn forecasts_come_true(replay: Replay, now: Tick) {
  require every change in replay.plan.changes { change.at <= now }

  spec told = told_at(replay.night, replay.plan, now)
  spec dawn = replay.at(night_ticks)
  claim told.dead_time == goals.dead_tenths(dawn.dead_ticks)
  claim told.calibration == dawn.calibration() and told.physics_kept == physics.kept(dawn)
  claim every goal: Goal {
    goals.score(dawn).verdict(goal, true) == foretold(told, goal)
  }
}

spec fn foretold(told: Score, goal: Goal) -> Verdict {
  if told.meets(goal) { :met } else { :missed }
}

// She's never told that a goal she has missed is on course, or that one she has met is off course.
pub proof fn no_verdict_is_contradicted(replay: Replay, now: Tick) {
  spec told = told_at(replay.night, replay.plan, now)
  spec so_far = goals.score(replay.at(now))
  claim if so_far.verdict(:dead_time, false) == :missed { not told.meets(:dead_time) }
  claim if so_far.verdict(:calibration, false) == :met { told.meets(:calibration) }

  later_choices_do_not_matter(replay.night, replay.plan, replay.plan.held_from(now), now)
  history.totals_only_grow(replay.night, replay.plan.held_from(now), now, night_ticks)
}
