// A short guide to the desk, for someone who has never sat at one.
import widgets/dialog
import widgets/shortcuts
import ./detector { buffer_size }
import ./goals { calibration_wanted, dead_minutes_allowed, physics_wanted }
import ./keys
import ./left_on { lookback_minutes }
import ./night { full_readout_rate }
import ./triggers { Trigger }
import ./wording { tenths }

pub view Guide(on.close) {
  <dialog.Dialog class="guide" aria-label="How the desk works" on.close={on.close()}>
    <h2 tabindex="-1" autofocus>"How the desk works"</h2>
    <p>
      "Record as many rare events as you can. You can't tell them from common ones until the shift "
      "is over. You have three goals: keep dead time within {dead_minutes_allowed} minutes, record "
      "{calibration_wanted.with_commas()} Soft events for calibration, and keep at least "
      "{tenths(physics_wanted)}% of the physics."
    </p>
    <h3>"Each event meets one of four fates"</h3>
    <Fates/>
    <h3>"The triggers, all invented"</h3>
    <ul>
      for trigger in Trigger.all {
        <li class="tint-{trigger.name}"><b>"{trigger.label}."</b>" {trigger.purpose}"</li>
      }
    </ul>
    <p>
      "A trigger's trace shows the events a minute that pass its prescale. A change starts at the "
      "playhead and never alters anything before it. If you rewind, your later changes stay until "
      "you take them back."
    </p>
    <Judging/>
    <h3>"Keys"</h3>
    <shortcuts.Sheet commands={keys.commands}/>
    <button class="primary" on.click={on.close()}>"Back to the desk"</button>
  </dialog.Dialog>
}

view Fates() {
  <ol>
    <li class="tint-rejected">"If it fires no trigger, it's " <b>"rejected"</b>"."</li>
    <li class="tint-skipped">
      "A prescale keeps one in so many of a trigger's events. The rest are " <b>"skipped"</b>"."
    </li>
    <li class="tint-lost">
      "The buffer has {buffer_size} slots, and the readout empties {full_readout_rate} a minute. "
      "While it's full the detector is dead, and an event that arrives is " <b>"lost"</b>"."
    </li>
    <li class="tint-recorded">"An event that finds a free slot is " <b>"recorded"</b>"."</li>
  </ol>
}

view Judging() {
  <h3>"Physics kept"</h3>
  <p>
    "Jet, Photon, Muon and Missing energy each have a share: of the real collisions that have "
    "fired that trigger so far, the percentage recorded. Noise and halo don't count, and a share "
    "is 100.0% until its first collision. Physics kept is the mean of the four. All are rounded "
    "down to a tenth, and the goal is judged only at 06:00."
  </p>
  <h3>"Forecasts"</h3>
  <p>
    "A goal's forecast is exactly what it would show at 06:00 if the prescales at the playhead were "
    "held until then, taking in the fading beam and the mishaps to come. It leaves out any of your "
    "changes that are still ahead, so it comes true from your last change on. It's “on course” if "
    "it would meet the goal and “off course” if not, so pause and try a few prescales."
  </p>
  <h3>"Left on"</h3>
  <p>
    "A mishap begins a minute before its alarm. If a trigger's prescale is higher at the "
    "all-clear than it was {lookback_minutes} minutes before the mishap began, it's marked "
    "“left on” until it's that low again, or until 06:00. With Pause at alarms on, playback stops "
    "at that all-clear and names the triggers. Press Play to carry on."
  </p>
  <h3>"The debrief"</h3>
  <p>
    "Once you reach 06:00, each mishap is listed with your dead time beside the untouched "
    "night's. For each trigger left on, it says until when, and how many of its rare events were "
    "skipped meanwhile."
  </p>
  <p>
    "Each change is listed with its worth in physics kept, dead time, Soft events and rare events "
    "recorded. That's the figure at 06:00 now, minus the one with only that change taken back, so "
    "worths don't add up. Less dead time is a gain. The changes that gained and cost the most "
    "physics are named. Click a mishap or a change to jump to it. Both lists follow your changes, "
    "wherever the playhead is."
  </p>
}
