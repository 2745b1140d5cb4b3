// What the rest of the crew tells the trigger desk during a night.
must not panic

import ./clock { Tick, ticks_per_minute }
import ./left_on { Stretch }
import ./mishaps { Fault, Mishap }
import ./night { Night, full_readout_rate, slow_readout_rate }
import ./plan { Plan }

pub data Call {
  at: Tick,
  title: Text,
  advice: Text,
  is_alarm: Bool = false,
  // What an all-clear leaves on.
  left_on: List<Stretch> = [],
}

pub fn Call.stops_playback(self) -> Bool {
  claim if @is_alarm { result }

  @is_alarm or not @left_on.is_empty()
}

// This is when the beam has lost a quarter of its brightness, which is before any night's mishaps.
const fading_minute = 87

// It takes the crew this long to notice a mishap. The guide says so in words.
const alarm_delay_minutes = 1

// A night's calls, in order. The first is at the start of the shift.
pub fn of_night(night: Night, plan: Plan) -> List<Call> {
  var calls: List<Call> = [
    Call {
      at: 0,
      title: "The desk is yours",
      advice: "More events pass the triggers than the readout can write, and a full buffer loses rare and common ones alike. "
        + "Keep fewer Soft or Jet events until the load fits, then press Play. At 06:00 you'll see every rare event that went by.",
    },
    Call {
      at: fading_minute * ticks_per_minute,
      title: "The beam is down to 75%",
      advice: "Prescales that suited 22:00 may be throwing away events that there's now room for.",
    },
  ]

  for mishap in night.mishaps {
    calls.push(alarm(mishap.fault, (mishap.from + alarm_delay_minutes) * ticks_per_minute))
    calls.push(all_clear(mishap, plan))
  }

  calls
}

fn alarm(fault: Fault, at: Tick) -> Call {
  (title, advice) = match fault {
    :noisy_channel(trigger) => (
      "A noisy channel is firing the {trigger.label} trigger",
      "It's getting worse, and the expert needs over an hour to mask it. A hard prescale gives up that trigger's rare events, but protects all the others.",
    )
    :lost_link => (
      "A readout link is down",
      "The readout can write only {slow_readout_rate} events a minute until it's back. Decide which events you can best do without.",
    )
    :beam_halo(trigger) => (
      "Beam halo is flooding the {trigger.label} trigger",
      "Stray particles are leaking out of the beam. It will build for a few minutes, and should pass in about half an hour.",
    )
  }

  Call { at, title, advice, is_alarm: true }
}

fn all_clear(mishap: Mishap, plan: Plan) -> Call {
  title = match mishap.fault {
    :noisy_channel(_) => "The noisy channel is masked"
    :lost_link => "The readout is back to {full_readout_rate} events a minute"
    :beam_halo(_) => "The beam halo has passed"
  }

  Call {
    at: mishap.all_clear(),
    title,
    advice: "Any prescale that you raised for it stays in force until you lower it again.",
    left_on: left_on.stretches(plan, mishap),
  }
}

// The first call that stops playback on its way from one moment to another. One at `from` has
// already been heard, or Play could never get past it.
pub fn next_stop(calls: [Call], from: Tick, until: Tick) -> Tick? {
  claim if result is some(at) {
    from < at <= until and any call in calls { call.stops_playback() and call.at == at }
  }

  // However long a frame is, it never jumps one.
  claim every call in calls {
    if call.stops_playback() and from < call.at <= until { result is some(at) and at <= call.at }
  }

  calls
    .filter(call => call.stops_playback() and from < call.at <= until)
    .min_by(call => call.at)?.at
}
