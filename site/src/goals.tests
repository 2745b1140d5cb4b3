import ./clock { Tick, night_ticks }
import ./load
import ./night { Night, night_count }
import ./plan { Change, Plan }
import ./rare
import ./replay { Replay }
import ./triggers { Trigger, prescale_choices }

// Someone who looks at the load meter every five minutes. Until it's healthy, she prescales first
// any trigger that's misfiring, then Soft, and then Jet.
fn careful_plan(night: Night) -> Plan {
  var plan = Plan()
  for at in 0..night_ticks by 5 * ticks_per_minute {
    for trigger in Trigger.all { plan.set(Change { at, trigger, prescale: 1 }) }
    misfiring = Trigger.all.filter(trigger => night.conditions(at).false_rates[Int(trigger)] > 0)
    for trigger in misfiring + [Trigger.soft, :jet] { tighten(edit plan, night, at, trigger) }
  }

  plan
}

fn tighten(edit plan: Plan, night: Night, at: Tick, trigger: Trigger) {
  for prescale in prescale_choices {
    if load.at(night, plan, at).strain() is :idle | :healthy { return }
    plan.set(Change { at, trigger, prescale })
  }
}

fn rare_recorded(replay: Replay) -> Int {
  rare.sightings(replay).count(seen => seen.fate == :recorded)
}

test "on every night, care meets all three goals and records more rare events, and neglect meets none" {
  set_time_limit(2m)
  night = Night(each(1..=night_count))
  (careful, untouched) = (Replay(night, careful_plan(night)), Replay(night, Plan()))
  for (replay, verdict) in [(careful, Verdict.met), (untouched, Verdict.missed)] {
    for goal in Goal.all {
      expect score(replay.at(night_ticks)).verdict(goal, true) == verdict
    }
  }

  expect rare_recorded(careful) > rare_recorded(untouched)
}
