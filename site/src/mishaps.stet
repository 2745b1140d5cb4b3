// What goes wrong in a night, and when.
import random
import ./clock { Minute, Tick, ticks_per_minute }
import ./triggers { Trigger }

pub type Fault = noisy_channel(Trigger) | lost_link | beam_halo(Trigger)

// A fault lasts from the start of minute `from` to the start of minute `until`.
pub data Mishap { fault: Fault, from: Minute, until: Minute } where from < until

const noisy_triggers: List<Trigger> = [:photon, :muon, :missing, :jet]

// A noisy channel sputters for this many minutes before it fires steadily.
const sputter_minutes = 12
const steady_noise_rate = 240
const peak_halo_rate = 120

// Every night has each fault once, with a quiet spell before each. Their order varies after the
// first night.
pub fn of_night(number: Size) -> List<Mishap> {
  claim result.size == 3
  claim every i in 1..result.size { result[i - 1].until < result[i].from }

  var rng = random.stream(number, 0)
  noisy = noisy_triggers[(number - 1).floor_mod(noisy_triggers.size)]
  haloed = if noisy == :muon { Trigger.missing } else { Trigger.muon }
  var faults: List<Fault> = [:noisy_channel(noisy), :lost_link, :beam_halo(haloed)]
  if number > 1 { rng.shuffle(edit faults) }

  var mishaps = List<Mishap>(), from = 95 + rng.below(30)
  for i, fault in faults {
    // This is why even the latest and longest mishaps are over before dawn.
    invariant 0 < from < 125 + faults[..i].sum(least_minutes) + 80 * i

    until = from + least_minutes(fault) + rng.below(15)
    mishaps.push(Mishap { fault, from, until })
    from = until + 40 + rng.below(25)
  }

  mishaps
}

table least_minutes(fault: Fault) -> Int {
  :noisy_channel(_) => 80
  :lost_link        => 40
  :beam_halo(_)     => 20
}

pub fn Mishap.start(self) -> Tick { @from * ticks_per_minute }

pub fn Mishap.all_clear(self) -> Tick { @until * ticks_per_minute }

pub fn Mishap.is_on(self, minute: Minute) -> Bool { @from <= minute < @until }

// How many times the mishap fires a trigger in a minute, with no collision behind it.
pub fn Mishap.false_rate(self, trigger: Trigger, minute: Minute) -> Int {
  if not @is_on(minute) { return 0 }
  (gone, left) = (minute - @from, @until - minute)
  match @fault {
    :noisy_channel(noisy) if noisy == trigger => noise_rate(gone)
    :beam_halo(haloed) if haloed == trigger => peak_halo_rate * min(min(gone + 1, left), 6) / 6
    else => 0
  }
}

fn noise_rate(minutes_gone: Minute) -> Int {
  if minutes_gone >= sputter_minutes { return steady_noise_rate }
  burst = steady_noise_rate * (minutes_gone + 6) / (sputter_minutes + 6)
  if minutes_gone % 4 < 2 { burst } else { burst / 5 }
}
