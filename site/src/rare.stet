// The rare events, which only a replay can know about. Each is one of the night's ordinary
// collisions, so the detector treats it like any other and counts it just once.
must not panic

import random
import ./clock { Tick, night_minutes, night_ticks, ticks_per_minute }
import ./detector { buffer_size }
import ./history { from_dusk }
import ./night { Crossing, Night, brightness }
import ./replay { Replay }
import ./tally { Fate }
import ./triggers { Prescale, Trigger }
import ./wording { buffer_contents }

pub table Species | label: Str       | trigger: Trigger | nightly: Int {
  thistle         | "Heavy Thistle"  | :jet             | 6
  glimmer         | "Glimmer Pair"   | :photon          | 11
  wisp            | "Fourfold Wisp"  | :muon            | 12
  phantom         | "Phantom Recoil" | :missing         | 11
}

pub data RareEvent { at: Tick, species: Species }

// A rare event, what became of it, and the prescale and the buffer that it met.
pub data Sighting {
  key at: Tick,
  species: Species,
  fate: Fate,
  prescale: Prescale,
  waiting: List<Crossing>,
}

// A rare event always fires its trigger, so it's never rejected.
pub const possible_fates: List<Fate> = [:recorded, :skipped, :lost]

// Whether an event is a collision that the night really has, before 06:00, on its species' trigger.
spec fn happens_in(event: RareEvent, night: Night) -> Bool {
  event.at < night_ticks and night.crossing(event.at) == :collision(event.species.trigger)
}

// A night's rare events, in order. Each equal share of the beam has one, so they're commoner while
// it's bright, and they're always minutes apart.
pub fn of_night(night: Night) -> List<RareEvent> {
  claim every event in result { happens_in(event, night) }

  // No collision is revealed twice.
  claim every i in 1..result.size { result[i - 1].at < result[i].at }

  var rng = random.stream(night.number, 1)
  var deck = Species.all.flat_map(species => List.filled(species.nightly, species))
  rng.shuffle(edit deck)

  delivered = delivered_by_minute()
  share = delivered[night_minutes - 1] / deck.size
  var events = List<RareEvent>(), earliest: Tick = 0
  for i, species in deck {
    invariant every event in events { event.at < earliest }

    due = share * i + share / 3 + rng.below(share / 4)
    minute = delivered.partition_point(total => total <= due)
    from = minute * ticks_per_minute + rng.below(ticks_per_minute)

    // One that the night ends too soon for never happens. None of the twelve nights has such a one.
    at = next_collision(night, species.trigger, max(from, earliest)) else continue
    events.push(RareEvent { at, species })
    earliest = at + 1
  }

  events
}

// The running total of the beam's brightness.
fn delivered_by_minute() -> List<Int> {
  var totals = List<Int>(), total = 0
  for minute in 0..night_minutes {
    total += brightness(minute)
    totals.push(total)
  }

  totals
}

fn next_collision(night: Night, trigger: Trigger, from: Tick) -> Tick? {
  for at in from..night_ticks {
    if night.crossing(at) == :collision(trigger) { return at }
  }

  none
}

// Whether the totals gain one of a fate in a tick, and none of any other.
spec fn is_counted_as(fate: Fate, at: Tick, replay: Replay) -> Bool {
  if at == night_ticks { return false }
  before = from_dusk(replay.night, replay.plan, at)
  after = from_dusk(replay.night, replay.plan, at + 1)
  every other: Fate {
    after.tally.count(other) == before.tally.count(other) + (if other == fate { 1 } else { 0 })
  }
}

// What became of each rare event of a replay's own night.
pub fn sightings(replay: Replay) -> List<Sighting> {
  spec events = of_night(replay.night)
  claim result.size == events.size
  claim every i, seen in result {
    seen.at == events[i].at and seen.species == events[i].species
  }

  claim every seen in result { is_counted_as(seen.fate, seen.at, replay) }
  claim terminates

  // The reason that she's given is made from these.
  claim every seen in result {
    seen.prescale == replay.plan.prescale(seen.species.trigger, seen.at)
      and seen.waiting == from_dusk(replay.night, replay.plan, seen.at).waiting()
  }

  // She's never blamed for a skip unless she had prescaled that very trigger by then.
  claim every seen in result {
    if seen.fate == :skipped {
      any change in replay.plan.changes {
        change.trigger == seen.species.trigger and change.at <= seen.at and change.prescale > 1
      }
    }
  }

  of_night(replay.night).map(event => sighting(replay, event))
}

fn sighting(replay: Replay, event: RareEvent) -> Sighting {
  proved require happens_in(event, replay.night)
  claim result.at == event.at and result.species == event.species
  claim is_counted_as(result.fate, event.at, replay)
  claim result.prescale == replay.plan.prescale(event.species.trigger, event.at)
  claim result.waiting == from_dusk(replay.night, replay.plan, event.at).waiting()
  claim possible_fates.has(result.fate)
  claim if result.fate == :skipped { replay.plan.prescale(event.species.trigger, event.at) > 1 }
  claim if result.fate == :lost { result.waiting.size == buffer_size }

  trigger = event.species.trigger
  detector = replay.at(event.at)
  prescale = replay.plan.prescale(trigger, event.at)
  fate = detector.fate(:collision(trigger), prescale) else never
  Sighting { at: event.at, species: event.species, fate, prescale, waiting: detector.waiting() }
}

// Why the event met its fate, in a sentence.
pub fn Sighting.reason(self) -> Text {
  free_slots = (buffer_size - @waiting.size).with_noun("free slot", "free slots")
  match @fate {
    :skipped => "Your prescale kept only 1 in {@prescale} {@species.trigger.label} events."
    :lost => "The buffer was full: {buffer_contents(@waiting)}."
    else => "It passed the prescale and found {free_slots}."
  }
}
