// A short guide to the desk, for someone who has never sat at one.
import widgets/dialog
import widgets/shortcuts
import ./detector { buffer_size }
import ./goals { calibration_wanted, dead_minutes_allowed }
import ./keys
import ./night { full_readout_rate }
import ./triggers { Trigger }

pub view Guide(on.close) {
  <dialog.Dialog class="guide" aria-label="How the desk works" on.close={on.close()}>
    <h2 tabindex="-1" autofocus>"How the desk works"</h2>
    <p>
      "Record as many rare events as you can. You can't tell them from common ones until the shift "
      "is over. Keep dead time within {dead_minutes_allowed} minutes too, and record "
      "{calibration_wanted.with_commas()} Soft events for calibration."
    </p>
    <h3>"Each event meets one of four fates"</h3>
    <Fates/>
    <h3>"The triggers, all invented"</h3>
    <ul>
      for trigger in Trigger.all {
        <li class="tint-{trigger.name}"><b>"{trigger.label}."</b>" {trigger.purpose}"</li>
      }
    </ul>
    <p>
      "A trigger's trace shows the events a minute that pass its prescale. A change starts at the "
      "playhead and never alters anything before it. If you rewind, your later changes stay until "
      "you take them back."
    </p>
    <h3>"Keys"</h3>
    <shortcuts.Sheet commands={keys.commands}/>
    <button class="primary" on.click={on.close()}>"Back to the desk"</button>
  </dialog.Dialog>
}

view Fates() {
  <ol>
    <li class="tint-rejected">"If it fires no trigger, it's " <b>"rejected"</b>"."</li>
    <li class="tint-skipped">
      "A prescale keeps one in so many of a trigger's events. The rest are " <b>"skipped"</b>"."
    </li>
    <li class="tint-lost">
      "The buffer has {buffer_size} slots, and the readout empties {full_readout_rate} a minute. "
      "While it's full the detector is dead, and an event that arrives is " <b>"lost"</b>"."
    </li>
    <li class="tint-recorded">"An event that finds a free slot is " <b>"recorded"</b>"."</li>
  </ol>
}
