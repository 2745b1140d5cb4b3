// A night under a plan, which can be read at any moment. Playback only chooses which moment to
// read, so its speed can't affect the result.
must not panic

import ./clock { Tick, night_minutes, ticks_per_minute }
import ./detector { Detector }
import ./history { from_dusk, later_choices_do_not_matter }
import ./night { Night }
import ./plan { Change, Plan, agree_before, holds_until_next, is_gone, others_stay }

pub type Replay {
  pub readonly night: Night,
  pub readonly plan: Plan,
  // The detector at the start of each minute, and at the end of the last.
  pub readonly checkpoints: List<Detector>,
}
  claim @checkpoints.size == night_minutes + 1
  claim are_true(@checkpoints, @night, @plan)
  // Nothing that the trainee does alters the night itself.
  claim every method { @night == old @night }

spec fn are_true(checkpoints: [Detector], night: Night, plan: Plan) -> Bool {
  every minute in 0..=night_minutes {
    if minute < checkpoints.size {
      from_dusk(night, plan, minute * ticks_per_minute) == checkpoints[minute]
    }
  }
}

pub fn Replay.new(take night: Night, take plan: Plan) -> Replay {
  claim result.night == night and result.plan == plan
  claim terminates

  checkpoints = completed([Detector()], night, plan)
  Replay { night, plan, checkpoints }
}

// Runs on from the last of some checkpoints to the end of the night.
fn completed(take first: List<Detector>, night: Night, plan: Plan) -> List<Detector> {
  proved require 1 <= first.size <= night_minutes + 1 and are_true(first, night, plan)
  claim result.size == night_minutes + 1 and are_true(result, night, plan)

  var checkpoints = first
  for minute in checkpoints.size - 1..night_minutes {
    from = minute * ticks_per_minute
    checkpoints.push(history.run(checkpoints[minute], night, plan, from, from + ticks_per_minute))
  }

  checkpoints
}

// The detector at a moment, before that moment's own crossing.
pub fn Replay.at(self, moment: Tick) -> Detector {
  claim from_dusk(@night, @plan, moment) == result
  claim terminates

  minute = moment / ticks_per_minute
  history.run(@checkpoints[minute], @night, @plan, minute * ticks_per_minute, moment)
}

// Whether `at` gives the same for two replays at every moment up to `until`.
spec fn have_same_past(a: Replay, b: Replay, until: Tick) -> Bool {
  every moment in 0..=until {
    from_dusk(a.night, a.plan, moment) == from_dusk(b.night, b.plan, moment)
  }
}

pub fn Replay.set(edit self, change: Change) {
  claim @plan.prescale(change.trigger, change.at) == change.prescale
  claim holds_until_next(change, old @plan, @plan)
  claim if old @plan.prescale(change.trigger, change.at) == change.prescale { @plan == old @plan }
  claim others_stay(change, old @plan, @plan)
  claim have_same_past(self, old self, change.at)
  claim terminates

  var plan = copy @plan
  plan.set(change)
  @follow(plan, change.at)
}

pub fn Replay.take_back(edit self, change: Change) {
  claim is_gone(change, @plan)
  claim others_stay(change, old @plan, @plan)
  claim have_same_past(self, old self, change.at)
  claim terminates

  var plan = copy @plan
  plan.take_back(change)
  @follow(plan, change.at)
}

// Switches to a plan that first differs at `from`, and runs the rest of the night again.
fn Replay.follow(edit self, take plan: Plan, from: Tick) {
  proved require agree_before(plan, @plan, from)
  claim @plan == plan and have_same_past(self, old self, from)

  prove every moment in 0..=from {
    from_dusk(@night, plan, moment) == from_dusk(@night, @plan, moment)
  } by {
    // This is why the checkpoints up to the change can be kept.
    later_choices_do_not_matter(@night, plan, @plan, moment)
  }

  unaffected = copy @checkpoints[..from / ticks_per_minute + 1]
  @checkpoints = completed(unaffected, @night, plan)
  @plan = plan
}
