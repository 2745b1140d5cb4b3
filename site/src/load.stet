// What the prescales ask of the readout at a moment. These are averages and not counts, so they
// answer a change at once, even while playback is paused.
import ./clock { Tick }
import ./night { Night, rate_scale }
import ./plan { Plan }
import ./triggers { Trigger }

// Rates here are in events a minute.
pub data Share { key trigger: Trigger, rate: F64 }
pub data Load { shares: List<Share>, capacity: Int }

pub table Strain | advice: Str {
  idle           | "Room to spare for more events."
  healthy        | "The readout is keeping up."
  tight          | "Near the limit. Bursts will be lost."
  overloaded     | "Overloaded. Raise a prescale."
}

pub fn at(night: Night, plan: Plan, moment: Tick) -> Load {
  rates = night.conditions(moment)
  shares = Trigger.all.map(trigger => {
    firing = rates.collision_rates[Int(trigger)] + rates.false_rates[Int(trigger)]
    Share { trigger, rate: F64(firing) / F64(rate_scale * plan.prescale(trigger, moment)) }
  })

  Load { shares, capacity: rates.readout_rate }
}

// The events a minute that pass the prescales, to the nearest whole one.
pub fn Load.demand(self) -> Int {
  @shares.sum(share => share.rate).round().to_int() else panic("a rate is always finite")
}

pub fn Load.strain(self) -> Strain {
  match @demand() * 100 / @capacity {
    0..=69 => :idle
    70..=92 => :healthy
    93..=100 => :tight
    else => :overloaded
  }
}
