// What the prescales ask of the readout at a moment. These are averages and not counts, so they
// answer a change at once, even while playback is paused.
must not panic

import ./clock { Tick }
import ./night { Night, ReadoutRate, rate_scale }
import ./plan { Plan }
import ./triggers { Trigger }

// Rates here are in events a minute.
pub data Share { key trigger: Trigger, rate: F64 }

// `demand` is all that passes the prescales, to the nearest whole event.
pub data Load { shares: List<Share>, demand: Size, capacity: ReadoutRate }

pub table Strain | advice: Str {
  idle           | "Room to spare for more events."
  healthy        | "The readout is keeping up."
  tight          | "Near the limit. Bursts will be lost."
  overloaded     | "Overloaded. Raise a prescale."
}

pub fn at(night: Night, plan: Plan, moment: Tick) -> Load {
  rates = night.conditions(moment)
  var shares = List<Share>(), total = 0.0
  for i, trigger in Trigger.all {
    invariant 0.0 <= total <= 2000.0 * F64(i)

    firing = rates.collision_rates[i] + rates.false_rates[i]
    rate = F64(firing) / F64(rate_scale * plan.prescale(trigger, moment))
    shares.push(Share { trigger, rate })
    total += rate
  }

  Load { shares, demand: total.round().to_int() else never, capacity: rates.readout_rate }
}

pub fn Load.strain(self) -> Strain {
  match @demand * 100 / @capacity {
    0..=69 => :idle
    70..=92 => :healthy
    93..=100 => :tight
    else => :overloaded
  }
}
