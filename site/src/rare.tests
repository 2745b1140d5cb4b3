import ./model
import ./night { night_count }
import ./plan { Change }
import ./rigs { after_making }

test "every night has 40 rare events, each a real collision, minutes apart" {
  night = Night(each(1..=night_count))
  events = of_night(night)
  expect events.size == 40
  for event in events {
    expect night.crossing(event.at) == :collision(event.species.trigger)
  }

  for i in 1..events.size { expect events[i].at - events[i - 1].at > 3 * 600 }
}

test "each rare event's fate is the one that the plain model gave its tick" {
  changes = [
    Change { at: 0, trigger: :muon, prescale: 2 },
    Change { at: 90_000, trigger: :photon, prescale: 3 },
  ]
  entries = model.run(Night(1), changes, 288_000)
  revealed = sightings(after_making(changes))
  for seen in revealed {
    expect entries[seen.at].fate == seen.fate and entries[seen.at].waiting == seen.waiting.size
    recorded = entries[..seen.at].filter(it => it.fate == Fate.recorded).map(it => it.crossing)
    expect recorded[recorded.size - seen.waiting.size..] == seen.waiting
  }

  for fate in possible_fates { expect revealed.any(seen => seen.fate == fate) }
}
