// What each change was worth, which is found by running the night again without it.
must not panic

import ./clock { night_ticks }
import ./goals { Score }
import ./plan { Change, is_gone, others_stay }
import ./rare
import ./replay { Replay }

// A shift's score and its rare events recorded, or the difference between two shifts'.
pub data Figures { score: Score, rare: Int }

fn at_dawn(replay: Replay) -> Figures {
  Figures {
    score: goals.score(replay.at(night_ticks)),
    rare: rare.sightings(replay).count(seen => seen.fate == :recorded),
  }
}

// This makes the same call as her own Take back does.
fn without(take replay: Replay, change: Change) -> Replay {
  claim result.night == replay.night
  claim is_gone(change, result.plan) and others_stay(change, replay.plan, result.plan)

  var after = replay
  after.take_back(change)
  after
}

// Whether taking a change back moves each figure at 06:00 by exactly the opposite of a worth.
spec fn is_true(worth: Figures, replay: Replay, change: Change) -> Bool {
  (before, after) = (at_dawn(replay), at_dawn(without(replay, change)))
  after.score.physics_kept - before.score.physics_kept == -worth.score.physics_kept
    and after.score.dead_time - before.score.dead_time == -worth.score.dead_time
    and after.score.calibration - before.score.calibration == -worth.score.calibration
    and after.rare - before.rare == -worth.rare
}

fn of_change(replay: Replay, change: Change) -> Figures {
  claim is_true(result, replay, change)
  claim terminates

  (now, otherwise) = (at_dawn(replay), at_dawn(without(replay, change)))
  Figures {
    score: Score {
      dead_time: now.score.dead_time - otherwise.score.dead_time,
      calibration: now.score.calibration - otherwise.score.calibration,
      physics_kept: now.score.physics_kept - otherwise.score.physics_kept,
    },
    rare: now.rare - otherwise.rare,
  }
}

// The worths of a replay's first few changes. Each takes as long as making a change does, so
// they're worked out one at a time.
pub type Appraisal { replay: Replay, worths: List<Figures> = [] }
  claim @worths.size <= @replay.plan.changes.size
  claim every i, worth in @worths { is_true(worth, @replay, @replay.plan.changes[i]) }

pub fn Appraisal.new(take replay: Replay) -> Appraisal { Appraisal { replay } }

pub fn Appraisal.add_next(edit self) {
  claim @replay == old @replay
  claim @worths.size == min(old @worths.size + 1, @replay.plan.changes.size)

  change = @replay.plan.changes.get(@worths.size) else return
  @worths.push(of_change(@replay, change))
}

// This is the only way to read the worths, so none can be shown for a plan that it isn't true of.
pub fn Appraisal.worths_for(self, current: Replay) -> List<Figures> {
  claim result.size <= current.plan.changes.size
  claim every i, worth in result { is_true(worth, current, current.plan.changes[i]) }
  claim if current == @replay { result == @worths }

  if current == @replay { @worths } else { [] }
}

// The position of the first worth that gained the most physics, if any gained some.
pub fn most_gained(worths: [Figures]) -> Size? {
  claim (result is none) == every worth in worths { worth.score.physics_kept <= 0 }
  claim if result is some(best) {
    best < worths.size and every i, worth in worths {
      worth.score.physics_kept < worths[best].score.physics_kept
        or (worth.score.physics_kept == worths[best].score.physics_kept and best <= i)
    }
  }

  most = try worths.max_by(worth => worth.score.physics_kept)
  if most.score.physics_kept <= 0 { return none }
  worths.find_where(worth => worth.score.physics_kept == most.score.physics_kept)
}

// The position of the first worth that cost the most physics, if any cost some.
pub fn most_lost(worths: [Figures]) -> Size? {
  claim (result is none) == every worth in worths { worth.score.physics_kept >= 0 }
  claim if result is some(worst) {
    worst < worths.size and every i, worth in worths {
      worth.score.physics_kept > worths[worst].score.physics_kept
        or (worth.score.physics_kept == worths[worst].score.physics_kept and worst <= i)
    }
  }

  least = try worths.min_by(worth => worth.score.physics_kept)
  if least.score.physics_kept >= 0 { return none }
  worths.find_where(worth => worth.score.physics_kept == least.score.physics_kept)
}
