// Trigger Shift Replay: a practice night at the trigger desk of an invented detector.
import widgets/dialog
import widgets/tooltips
import ./debrief { Debrief }
import ./event_display { EventDisplay }
import ./lanes { Lanes }
import ./ledger { Goals, Ledger }
import ./load_meter { LoadMeter }
import ./logbook { Calls, Changes }
import ./masthead { Masthead }
import ./notice { Notice }
import ./playback
import ./transport { Transport }

view Page() {
  <main id="top" class="dark">
    <Masthead/>
    <div class="desk"><Transport/><Notice/><LoadMeter/></div>
    <div class="wall">
      <Lanes/>
      <aside><EventDisplay/><Goals/><Ledger/></aside>
    </div>
    if playback.has_reached_dawn { <Debrief/> }
    <div class="logs"><Calls/><Changes/></div>
    <dialog.ConfirmDialog/>
    <tooltips.Tooltips/>
  </main>
}
