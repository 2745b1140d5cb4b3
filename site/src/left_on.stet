// Prescales that were raised around a mishap, and were still raised when it was over. These are
// worked out from the plan and the mishap's times alone, so they say nothing of any event.
must not panic

import ./clock { Tick, moved, night_ticks, ticks_per_minute }
import ./mishaps { Mishap }
import ./plan { Plan, agree_before }
import ./triggers { Trigger }

// A trigger's usual prescale is the one in force this long before a mishap begins.
pub const lookback_minutes = 10

// A trigger is left on from an all-clear up to, but not including, `until`.
pub data Stretch { key trigger: Trigger, from: Tick, until: Tick }

pub fn Stretch.covers(self, moment: Tick) -> Bool { @from <= moment < @until }

// Whether a trigger's prescale has been above its usual one ever since a mishap's all-clear.
pub spec fn is_left_on(plan: Plan, mishap: Mishap, trigger: Trigger, moment: Tick) -> Bool {
  usual = plan.prescale(trigger, max(mishap.from - 10, 0) * ticks_per_minute)
  all_clear = mishap.until * ticks_per_minute
  all_clear <= moment < night_ticks
    and every at in all_clear..=moment { plan.prescale(trigger, at) > usual }
}

fn stretch(plan: Plan, mishap: Mishap, trigger: Trigger) -> Stretch? {
  claim if result is some(found) {
    found.trigger == trigger and found.from == mishap.all_clear()
  }

  claim every moment: Tick {
    (result is some(found) and found.covers(moment)) == is_left_on(plan, mishap, trigger, moment)
  }

  usual = plan.prescale(trigger, moved(mishap.start(), -lookback_minutes * ticks_per_minute))
  from = mishap.all_clear()
  if plan.prescale(trigger, from) <= usual { return none }
  lowered = plan.changes.first_where(
    change => change.trigger == trigger and change.at > from and change.prescale <= usual
  )
  prove if lowered is some(change) { plan.prescale(trigger, change.at) <= usual }
  Stretch { trigger, from, until: lowered?.at else night_ticks }
}

// What a mishap leaves on, in the order of the triggers.
pub fn stretches(plan: Plan, mishap: Mishap) -> List<Stretch> {
  claim every trigger: Trigger {
    every moment: Tick {
      (any found in result { found.trigger == trigger and found.covers(moment) })
        == is_left_on(plan, mishap, trigger, moment)
    }
  }

  Trigger.all.filter_map(trigger => stretch(plan, mishap, trigger))
}

pub fn is_marked(plan: Plan, trouble: [Mishap], trigger: Trigger, moment: Tick) -> Bool {
  claim result == any mishap in trouble { is_left_on(plan, mishap, trigger, moment) }

  // She's never marked for a trigger that keeps everything, or that she hasn't yet touched.
  claim if result {
    plan.prescale(trigger, moment) > 1
      and any change in plan.changes { change.trigger == trigger and change.at <= moment }
  }

  trouble.any(mishap => stretch(plan, mishap, trigger) is some(found) and found.covers(moment))
}

pub proof fn no_later_change_matters(
  a: Plan,
  b: Plan,
  mishap: Mishap,
  trigger: Trigger,
  moment: Tick,
) {
  require agree_before(a, b, moment + 1)
  claim is_left_on(a, mishap, trigger, moment) == is_left_on(b, mishap, trigger, moment)
}
