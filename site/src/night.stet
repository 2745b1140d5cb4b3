// An invented night of collisions. Nothing that the trainee does can change it.
must not panic

import ./clock { Minute, Tick, night_minutes, night_ticks, ticks_per_minute }
import ./dice
import ./mishaps { Fault, Mishap }
import ./triggers { Trigger, trigger_count }

pub const night_count = 12

pub type NightNumber = Int where 1 <= it <= night_count

// How many events a minute the readout can write, with all its links and with one lost.
pub const full_readout_rate = 100
pub const slow_readout_rate = 40

pub type ReadoutRate = Int where 1 <= it <= full_readout_rate

// Collisions that fire no trigger, in a minute of the brightest beam.
const peak_dull_rate = 180

// The beam is down to half its brightness after this many minutes.
const beam_half_life = 260

// The dice work in hundredths of an event, so that a low rate still fades smoothly.
pub const rate_scale = 100

// Events a minute, times `rate_scale`. There's at most one event in a tick.
type Rate = Int where 0 <= it <= ticks_per_minute * rate_scale

// What the detector sees in one tick. The trigger can't tell a false alarm from a collision.
pub type Crossing = empty | dull | collision(Trigger) | false_alarm(Trigger)

// The average rates in one minute.
pub data Conditions {
  dull_rate: Rate,
  collision_rates: [Rate; trigger_count],
  false_rates: [Rate; trigger_count],
  readout_rate: ReadoutRate,
}

pub type Night {
  pub readonly number: NightNumber,
  pub readonly mishaps: List<Mishap>,
  minutes: List<Conditions>,
}
  // There's one more than the night has, for the moment at which the shift ends.
  claim @minutes.size == night_minutes + 1

pub fn Night.new(number: NightNumber) -> Night {
  claim terminates

  trouble = mishaps.of_night(number)
  minutes = List.filled_by(night_minutes + 1, minute => conditions_in(minute, trouble))
  Night { number, mishaps: trouble, minutes }
}

// The beam's brightness, in thousandths of what it was at the start of the shift.
pub fn brightness(minute: Minute) -> Int { 1000 * beam_half_life / (beam_half_life + minute) }

fn faded(peak_rate: Int, minute: Minute) -> Rate {
  require 0 <= peak_rate <= ticks_per_minute

  peak_rate * rate_scale * brightness(minute) / 1000
}

fn conditions_in(minute: Minute, trouble: [Mishap]) -> Conditions {
  // Mishaps come one at a time.
  mishap = trouble.first_where(it => it.is_on(minute))
  var collision_rates: [Rate; trigger_count] = [0; trigger_count]
  var false_rates: [Rate; trigger_count] = [0; trigger_count]
  for i, trigger in Trigger.all {
    collision_rates[i] = faded(trigger.peak_rate, minute)
    false_rates[i] = (mishap?.false_rate(trigger, minute) else 0) * rate_scale
  }

  is_slow = mishap?.fault == Fault.lost_link
  readout_rate = if is_slow { slow_readout_rate } else { full_readout_rate }
  Conditions {
    dull_rate: faded(peak_dull_rate, minute),
    collision_rates,
    false_rates,
    readout_rate,
  }
}

pub fn Night.conditions(self, at: Tick) -> read Conditions { @minutes[at / ticks_per_minute] }

pub fn Night.crossing(self, at: Tick) -> Crossing {
  rates = @conditions(at)
  var rolled = dice.roll(@number, at, ticks_per_minute * rate_scale)
  for i, trigger in Trigger.all {
    if rolled < rates.collision_rates[i] { return :collision(trigger) }
    rolled -= rates.collision_rates[i]
    if rolled < rates.false_rates[i] { return :false_alarm(trigger) }
    rolled -= rates.false_rates[i]
  }

  if rolled < rates.dull_rate { :dull } else { :empty }
}

// The first tick, from `from` on, in which a trigger fires.
pub fn Night.next_firing(self, from: Tick) -> (Tick, Trigger)? {
  for at in from..night_ticks {
    if @crossing(at).trigger() is some(trigger) { return (at, trigger) }
  }

  none
}

pub fn Crossing.trigger(self) -> Trigger? {
  match self {
    :collision(trigger) | :false_alarm(trigger) => trigger
    :empty | :dull => none
  }
}
