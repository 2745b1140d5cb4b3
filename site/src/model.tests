// A slow, plain version of the detector for other tests to compare with. It has a real queue and no
// checkpoints, and shares nothing with the code that it checks but the night itself.
import ./mishaps { Mishap }
import ./night { Crossing, Night }
import ./plan { Change }
import ./tally { Fate }
import ./triggers { Trigger }

// One tick, and how many events were waiting when it began.
pub data Entry { crossing: Crossing, fate: Fate?, waiting: Int }

// An entry for each tick before `until`. The changes may be in any order.
pub fn run(night: Night, changes: [Change], until: Int) -> List<Entry> {
  var prescales = [2, 1, 1, 1, 1], firings = Map<Trigger, Int>()
  var queue = Deque<Crossing>(), work = 0, entries = List<Entry>()
  for tick in 0..until {
    for change in changes {
      if change.at == tick { prescales[Int(change.trigger)] = change.prescale }
    }

    crossing = night.crossing(tick)
    fate: Fate? = match crossing {
      :empty => none
      :dull => :rejected
      :collision(trigger) | :false_alarm(trigger) => {
        serial = firings.get(trigger) else 0
        firings[trigger] = serial + 1
        is_wanted = serial % prescales[Int(trigger)] == 0
        if not is_wanted { :skipped } else if queue.size < 12 { :recorded } else { :lost }
      }
    }

    entries.push(Entry { crossing, fate, waiting: queue.size })
    if fate == Fate.recorded { queue.push_back(crossing) }
    if queue.size > 0 { work += night.conditions(tick).readout_rate }
    if work >= 600 {
      work -= 600
      _ = queue.pop_front()
    }
  }

  entries
}

// The points that a lane should have for each whole minute of some entries.
pub fn trace(entries: [Entry], lane: Str) -> List<Text> {
  List.filled_by(entries.size / 600, i => {
    minute = entries[i * 600..(i + 1) * 600]
    reading = match lane {
      "dead" => F64(minute.count(it => it.waiting == 12)) / 6.0
      "buffer" => F64(minute.sum(it => it.waiting)) / 600.0
      else =>
        F64(minute.count(it => it.crossing.trigger()?.name == lane and it.fate != Fate.skipped))
    }

    "{i + 1},{reading.to_fixed(1)}"
  })
}

pub const lanes: List<Text> = ["soft", "jet", "photon", "muon", "missing", "buffer", "dead"]

// The shares of Jet, Photon, Muon and Missing energy, in tenths of a point.
pub fn shares(entries: [Entry]) -> List<Int> {
  [Trigger.jet, :photon, :muon, :missing].map(trigger => {
    real = entries.filter(it => it.crossing == :collision(trigger))
    if real.is_empty() {
      1000
    } else {
      real.count(it => it.fate == Fate.recorded) * 1000 / real.size
    }
  })
}

// How many ticks a trigger is left on for after a mishap's all-clear, going one tick at a time.
pub fn ticks_left_on(changes: [Change], mishap: Mishap, trigger: Trigger) -> Int {
  own = changes.filter(it => it.trigger == trigger)
  var prescale = if trigger == :soft { 2 } else { 1 }, usual = 0, count = 0
  for tick in 0..288_000 {
    for change in own {
      if change.at == tick { prescale = change.prescale }
    }

    if tick == (mishap.from - 10) * 600 { usual = prescale }
    if tick < mishap.until * 600 { continue }
    if prescale <= usual { break }
    count += 1
  }

  count
}

// A goal's figure, and whether a shift that ended with it would meet the goal.
pub data Standing { figure: Int, is_met: Bool }

// Dead time is in tenths of a minute, and physics kept in tenths of a point.
pub data Standings { dead_time: Standing, calibration: Standing, physics_kept: Standing }

pub fn standings(entries: [Entry]) -> Standings {
  dead = entries.count(it => it.waiting == 12).ceil_div(60)
  soft = entries.count(it => it.crossing == :collision(:soft) and it.fate == Fate.recorded)
  kept = shares(entries).sum() / 4
  Standings {
    dead_time: Standing { figure: dead, is_met: dead <= 240 },
    calibration: Standing { figure: soft, is_met: soft >= 10_500 },
    physics_kept: Standing { figure: kept, is_met: kept >= 880 },
  }
}

pub fn goals_at_dawn(night: Night, changes: [Change]) -> Standings {
  standings(run(night, changes, 288_000))
}
