import ./cases
import ./model
import ./night { Night }
import ./rigs { replay_of }
import ./tally { Fate }

fn appraised(replay: Replay) -> Appraisal {
  var appraisal = Appraisal(replay)
  for _ in replay.plan.changes { appraisal.add_next() }
  appraisal
}

fn worths_of(changes: [Change], night: Int = 1) -> List<Figures> {
  replay = replay_of(changes, night: night)
  appraised(replay).worths_for(replay)
}

fn figures(kept: Int, dead: Int, soft: Int, recorded: Int) -> Figures {
  Figures {
    score: Score { physics_kept: kept, dead_time: dead, calibration: soft },
    rare: recorded,
  }
}

test "the worths are the owner's" {
  set_time_limit(2m)
  ruinous = worths_of(cases.ruinous)
  expect ruinous[0] == figures(0, 76, 12_601, 0) and ruinous[4] == figures(-239, -43, 271, -11)
  expect worths_of(cases.forgetful) == [figures(65, -286, -6_756, 2), figures(-15, -634, 717, 2)]
  expect worths_of(cases.forgetful[..1]) == [figures(71, -273, -5_761, 1)]
  expect worths_of(cases.prompt)[1..] == [figures(75, -548, 657, 2), figures(90, 86, -60, 0)]
}

// The plain model's goals at 06:00, and how many rare events it records.
fn modeled(night: Night, changes: [Change]) -> (model.Standings, Int) {
  entries = model.run(night, changes, 288_000)
  recorded = rare.of_night(night).count(event => entries[event.at].fate == Fate.recorded)
  (model.standings(entries), recorded)
}

test "changes that repeat, share a tick or come at either end are worth what the plain model says" {
  set_time_limit(2m)
  number = each(4, 7)
  changes = [
    Change { at: 0, trigger: :soft, prescale: 10 },
    Change { at: 599, trigger: :jet, prescale: 3 },
    Change { at: 70_201, trigger: :jet, prescale: 3 },
    Change { at: 70_201, trigger: :missing, prescale: 7 },
    Change { at: 200_000, trigger: :missing, prescale: 1 },
    Change { at: 288_000, trigger: :muon, prescale: 50 },
  ]
  (now, recorded_now) = modeled(Night(number), changes)
  expect worths_of(changes, night: number) == changes.map(change => {
    (other, recorded_otherwise) = modeled(Night(number), changes.filter(it => it != change))
    figures(
      now.physics_kept.figure - other.physics_kept.figure,
      now.dead_time.figure - other.dead_time.figure,
      now.calibration.figure - other.calibration.figure,
      recorded_now - recorded_otherwise,
    )
  })
}

test "an appraisal has nothing to say of another plan or another night" {
  appraisal = appraised(replay_of(cases.forgetful))
  expect appraisal.worths_for(replay_of(cases.forgetful)).size == 2
  expect appraisal.worths_for(replay_of(cases.prompt)).is_empty()
  expect appraisal.worths_for(replay_of(cases.forgetful, night: 2)).is_empty()
}

test "the first listed wins a tie, and a worth of nothing is never named" {
  worths = [0, -3, 5, 5, -3, 1].map(kept => figures(kept, 9, 9, 9))
  expect most_gained(worths) == 2 and most_lost(worths) == 1
  expect most_gained(worths[..2]) is none and most_lost(worths[..1]) is none
  expect most_gained([]) is none and most_lost([]) is none
}
