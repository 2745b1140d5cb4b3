// How each mishap went, for the debrief.
must not panic

import ./goals
import ./left_on { Stretch }
import ./mishaps { Mishap }
import ./rare { Sighting }
import ./replay { Replay }

// A trigger that was left on, and how many of its rare events were skipped meanwhile.
pub data Lapse { stretch: Stretch, rare_skipped: Int }

// The dead times are in tenths of a minute.
pub data Report { mishap: Mishap, dead: Int, untouched_dead: Int, lapses: List<Lapse> }

// The sightings are those of her own run.
pub fn report(mishap: Mishap, mine: Replay, untouched: Replay, sightings: [Sighting]) -> Report {
  Report {
    mishap,
    dead: dead_during(mishap, mine),
    untouched_dead: dead_during(mishap, untouched),
    lapses: left_on.stretches(mine.plan, mishap).map(stretch => lapse(stretch, sightings)),
  }
}

fn dead_during(mishap: Mishap, replay: Replay) -> Int {
  goals.dead_tenths(replay.at(mishap.all_clear()).dead_ticks - replay.at(mishap.start()).dead_ticks)
}

fn lapse(stretch: Stretch, sightings: [Sighting]) -> Lapse {
  rare_skipped = sightings.count(seen => {
    seen.fate == :skipped and seen.species.trigger == stretch.trigger and stretch.covers(seen.at)
  })

  Lapse { stretch, rare_skipped }
}
