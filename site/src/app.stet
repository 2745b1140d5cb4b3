// Trigger Shift Replay: a practice night at the trigger desk of an invented detector.
must be proved

// Stet's dialog, shortcuts and data_table don't meet `must not panic`, which the rules and the
// page's state do.
must only panic explicitly

import widgets/dialog
import widgets/shortcuts
import widgets/tooltips
import ./debrief { Debrief }
import ./event_display { EventDisplay }
import ./goal_panel { GoalPanel }
import ./guide { Guide }
import ./keys
import ./lanes { Lanes }
import ./ledger { Ledger }
import ./load_meter { LoadMeter }
import ./logbook { Calls, Changes }
import ./masthead { Masthead }
import ./notice { Notice }
import ./playback
import ./saving
import ./shift
import ./tap_shield { TapShield }
import ./transport { Transport }

// Starting over can't be undone.
claim before shift.start_over() { dialog.confirm returned true }
claim before saving.erase(_) { dialog.confirm returned true }

var shows_guide = false
var listener = shortcuts.Listener()

fn press(event: KeyEvent) {
  // A menu counts as a text field, but here nobody needs to type in one.
  is_typing = event.in_text_field and Window.find("select:focus", "").is_empty()
  shortcut =
    @listener.press(KeyEvent { ..event, in_text_field: is_typing }, keys.commands) else return
  match shortcut {
    :toggle => playback.toggle()
    :rewind => playback.rewind()
    :forward => playback.go_forward()
    :guide => open_guide()
  }
}

fn open_guide() {
  playback.pause_and_save()
  @shows_guide = true
}

view Page() {
  <main id="top" class="dark" on.keydown={press(event)}>
    <Masthead on.help={open_guide()}/>
    <div class="desk"><Transport/><Notice/><LoadMeter/></div>
    <div class="wall">
      <Lanes/>
      <aside><EventDisplay/><GoalPanel/><Ledger/></aside>
    </div>
    if shift.is_revealed { <Debrief/> }
    <div class="logs"><Calls/><Changes/></div>
    <TapShield>
      if @shows_guide { <Guide on.close={@shows_guide = false}/> }
      <dialog.ConfirmDialog/>
    </TapShield>
    <tooltips.Tooltips/>
  </main>
}
