// What a night comes to under a plan. `from_dusk` is the definition, and the rules below are proved
// of it. It has no notion of frames, speed, pausing or rewinding.
import ./clock { Tick, night_ticks }
import ./detector { Detector, reads_out_at }
import ./night { Night }
import ./plan { Plan, agree_before }
import ./triggers { Prescale, is_kept }

// The detector after the tick `at`, given the detector before it.
pub fn step(take detector: Detector, night: Night, plan: Plan, at: Tick) -> Detector {
  proved require detector.ticks == at and at < night_ticks
  claim reads_out_at(night.conditions(at).readout_rate, detector, result)

  // Whatever fires a trigger meets the prescale that the plan has for that trigger in that tick.
  claim if night.crossing(at) is :collision(trigger) | :false_alarm(trigger) {
    (result.tally.skipped == detector.tally.skipped)
      == is_kept(detector.firings(trigger), plan.prescale(trigger, at))
  }

  crossing = night.crossing(at)
  prescale: Prescale = if crossing.trigger() is some(trigger) {
    plan.prescale(trigger, at)
  } else {
    1
  }

  detector.ticked(crossing, prescale, night.conditions(at).readout_rate)
}

// The detector after running every tick before `until`, one at a time, from the start of the shift.
pub spec fn from_dusk(night: Night, plan: Plan, until: Tick) -> Detector {
  claim result.ticks == until

  if until == 0 { return Detector() }
  step(from_dusk(night, plan, until - 1), night, plan, until - 1)
}

// Takes the detector as it was at `from` on to `until`.
pub fn run(take detector: Detector, night: Night, plan: Plan, from: Tick, until: Tick) -> Detector {
  proved require from <= until and from_dusk(night, plan, from) == detector
  claim from_dusk(night, plan, until) == result

  var latest = detector
  for at in from..until {
    // This is the tie between the loop that runs and the definition.
    invariant from_dusk(night, plan, at) == latest

    latest = step(latest, night, plan, at)
  }

  latest
}

spec fn events_before(night: Night, until: Tick) -> Int {
  if until == 0 { return 0 }
  events_before(night, until - 1) + (if night.crossing(until - 1) == :empty { 0 } else { 1 })
}

// At every moment, the four counts add up to the number of events that the night has had.
pub proof fn every_event_is_counted_once(night: Night, plan: Plan, until: Tick) {
  claim from_dusk(night, plan, until).tally.total() == events_before(night, until)

  if until > 0 { every_event_is_counted_once(night, plan, until - 1) }
}

// What has happened by a moment depends only on the prescales that were in force before it.
pub proof fn later_choices_do_not_matter(night: Night, a: Plan, b: Plan, until: Tick) {
  require agree_before(a, b, until)
  claim from_dusk(night, a, until) == from_dusk(night, b, until)

  if until > 0 { later_choices_do_not_matter(night, a, b, until - 1) }
}

// Neither dead time nor a recorded Soft event is ever undone.
pub proof fn totals_only_grow(night: Night, plan: Plan, from: Tick, until: Tick) {
  require from <= until
  claim from_dusk(night, plan, from).dead_ticks <= from_dusk(night, plan, until).dead_ticks
  claim from_dusk(night, plan, from).calibration() <= from_dusk(night, plan, until).calibration()

  if from < until { totals_only_grow(night, plan, from, until - 1) }
}
