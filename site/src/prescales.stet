// The buttons that set a trigger's prescale, the mark on one that's left on, and the flags that
// show its changes on the trace.
import ./flags { row_count }
import ./left_on
import ./plan { Change }
import ./playback
import ./shift
import ./trace { across }
import ./triggers { Trigger, prescale_choices }

pub view PrescalePicker(trigger: Trigger) {
  live in_force = shift.plan.prescale(trigger, playback.now)

  <div class="picker">
    "Keep 1 in"
    <div class="choices" role="group" aria-label="{trigger.label} prescale">
      for prescale in prescale_choices {
        <button
          class="plain"
          aria-label="{trigger.label}: keep 1 in {prescale}"
          aria-pressed={prescale == @in_force}
          disabled={playback.is_over}
          on.click={shift.set(Change { at: playback.now, trigger, prescale })}
        >
          "{prescale}"
        </button>
      }
    </div>
  </div>
}

pub view LeftOnMark(trigger: Trigger) {
  live is_marked = left_on.is_marked(shift.plan, shift.night.mishaps, trigger, playback.now)

  if @is_marked {
    <span class="left-on" data-tip="Its prescale is still higher than before the mishap.">
      "left on"
    </span>
  }
}

pub view ChangeFlags(trigger: Trigger) {
  live placed = flags.laid_out(shift.plan.changes.filter(change => change.trigger == trigger))

  for flag in @placed key flag.change.at {
    <span
      class="flag"
      class.ahead={flag.change.at > playback.now}
      style.left="{across(flag.change.at)}%"
      style.max-width="{flag.next_in_row.map(next => across(next) - across(flag.change.at)) else 100.0}%"
    >
      <span style.top="{100.0 * F64(flag.row) / F64(row_count)}%">"1:{flag.change.prescale}"</span>
    </span>
  }
}
