// The buttons that set a trigger's prescale, the mark on one that's left on, and the flags that
// show its changes on the trace.
import ./left_on
import ./playback
import ./shift
import ./trace { across }
import ./triggers { Trigger, prescale_choices }

pub view PrescalePicker(trigger: Trigger) {
  live in_force = shift.plan.prescale(trigger, playback.now)

  <div class="picker">
    "Keep 1 in"
    <div class="choices" role="group" aria-label="{trigger.label} prescale">
      for prescale in prescale_choices {
        <button
          class="plain"
          aria-label="{trigger.label}: keep 1 in {prescale}"
          aria-pressed={prescale == @in_force}
          disabled={playback.is_over}
          on.click={shift.set_prescale(trigger, prescale)}
        >
          "{prescale}"
        </button>
      }
    </div>
  </div>
}

pub view LeftOnMark(trigger: Trigger) {
  live is_marked = left_on.is_marked(shift.plan, shift.night.mishaps, trigger, playback.now)

  if @is_marked {
    <span class="left-on" data-tip="Its prescale is still higher than before the mishap.">
      "left on"
    </span>
  }
}

pub view ChangeFlags(trigger: Trigger) {
  live changes = shift.plan.changes.filter(change => change.trigger == trigger)

  for change in @changes key change.at {
    <span class="flag" class.ahead={change.at > playback.now} style.left="{across(change.at)}%">
      <span>"1:{change.prescale}"</span>
    </span>
  }
}
