import ./cases
import ./model
import ./night { Night }
import ./plan { Plan }
import ./tally { Fate }

fn replay_of(changes: [Change], night: Int = 1) -> Replay {
  Replay(Night(night), Plan.restored(changes))
}

fn appraised(replay: Replay) -> Appraisal {
  var appraisal = Appraisal(replay)
  for _ in replay.plan.changes { appraisal.add_next() }
  appraisal
}

fn worths_of(changes: [Change], night: Int = 1) -> List<Figures> {
  replay = replay_of(changes, night: night)
  appraised(replay).worths_for(replay)
}

fn figures(kept: Int, dead: Int, soft: Int, recorded: Int) -> Figures {
  Figures {
    score: Score { physics_kept: kept, dead_time: dead, calibration: soft },
    rare: recorded,
  }
}

test "the worths are the owner's" {
  set_time_limit(2m)
  ruinous = worths_of(cases.ruinous)
  expect ruinous[0] == figures(0, 76, 12_601, 0) and ruinous[4] == figures(-239, -43, 271, -11)
  expect worths_of(cases.forgetful) == [figures(65, -286, -6_756, 2), figures(-15, -634, 717, 2)]
  expect worths_of(cases.forgetful[..1]) == [figures(71, -273, -5_761, 1)]
  expect worths_of(cases.prompt)[1..] == [figures(75, -548, 657, 2), figures(90, 86, -60, 0)]
}

fn modeled(night: Night, changes: [Change]) -> List<Int> {
  entries = model.run(night, changes, 288_000)
  [
    model.shares(entries).sum() / 4,
    entries.count(it => it.waiting == 12).ceil_div(60),
    entries.count(it => it.crossing == :collision(:soft) and it.fate == Fate.recorded),
    rare.of_night(night).count(event => entries[event.at].fate == Fate.recorded),
  ]
}

test "changes that repeat, share a tick or come at either end are worth what the plain model says" {
  set_time_limit(2m)
  number = each(4, 7)
  changes = [
    Change { at: 0, trigger: :soft, prescale: 10 },
    Change { at: 599, trigger: :jet, prescale: 3 },
    Change { at: 70_201, trigger: :jet, prescale: 3 },
    Change { at: 70_201, trigger: :missing, prescale: 7 },
    Change { at: 200_000, trigger: :missing, prescale: 1 },
    Change { at: 288_000, trigger: :muon, prescale: 50 },
  ]
  now = modeled(Night(number), changes)
  expect worths_of(changes, night: number) == changes.map(change => {
    other = modeled(Night(number), changes.filter(it => it != change))
    figures(now[0] - other[0], now[1] - other[1], now[2] - other[2], now[3] - other[3])
  })
}

test "an appraisal has nothing to say of another plan or another night" {
  appraisal = appraised(replay_of(cases.forgetful))
  expect appraisal.worths_for(replay_of(cases.forgetful)).size == 2
  expect appraisal.worths_for(replay_of(cases.prompt)).is_empty()
  expect appraisal.worths_for(replay_of(cases.forgetful, night: 2)).is_empty()
}

test "the first listed wins a tie, and a worth of nothing is never named" {
  worths = [0, -3, 5, 5, -3, 1].map(kept => figures(kept, 9, 9, 9))
  expect most_gained(worths) == 2 and most_lost(worths) == 1
  expect most_gained(worths[..2]) is none and most_lost(worths[..1]) is none
  expect most_gained([]) is none and most_lost([]) is none
}
