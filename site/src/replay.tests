import ./model
import ./rigs { after_making, replay_of }
import ./tally { Fate }
import ./triggers { Prescale, Trigger }

fn change(at: Tick, trigger: Trigger, prescale: Prescale) -> Change {
  Change { at, trigger, prescale }
}

// These are out of order, and fall on, just before and just after the start of a minute.
const choices: List<Change> = [
  change(90_000, :photon, 20),
  change(599, :soft, 10),
  change(150_001, :photon, 1),
  change(0, :jet, 3),
]

test "a whole night agrees with the plain model" {
  set_time_limit(2m)
  replay = after_making(choices)
  entries = model.run(Night(1), choices, 288_000)
  for moment in [0, 1, 599, 600, 601, 90_007, 200_000, 287_999, 288_000] {
    (detector, past) = (replay.at(moment), entries[..moment])
    for fate in Fate.all {
      expect detector.tally.count(fate) == past.count(it => it.fate == fate)
    }

    expect detector.dead_ticks == past.count(it => it.waiting == 12)
    expect detector.buffered_ticks == past.sum(it => it.waiting)
  }
}

test "a change in the middle of a minute alters what follows it, and nothing before" {
  set_time_limit(2m)
  (untouched, changed) = (replay_of([]), after_making([change(900, :soft, 50)]))
  expect changed.at(900) == untouched.at(900)
  expect changed.at(1_000).tally.skipped > untouched.at(1_000).tally.skipped
}

test "taking every change back restores the untouched night" {
  set_time_limit(2m)
  var replay = after_making(choices)
  for choice in choices { replay.take_back(choice) }
  expect replay == replay_of([])
}
