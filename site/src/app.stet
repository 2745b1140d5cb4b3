// Trigger Shift Replay: a practice night at the trigger desk of an invented detector.
import widgets/tooltips
import ./debrief { Debrief }
import ./event_display { EventDisplay }
import ./lanes { Lanes }
import ./ledger { Goals, Ledger }
import ./load_meter { LoadMeter }
import ./logbook { Calls, Changes }
import ./notice { Notice }
import ./playback
import ./transport { Transport }

view Page() {
  <main id="top" class="dark">
    <header>
      <h1>"Trigger Shift Replay"</h1>
      <p>"A night at the Lantern detector. Every trigger, rate and particle here is fictional."</p>
      <label>
        <input
          type="checkbox"
          role="switch"
          checked={playback.stops_at_alarms}
          on.change={playback.set_stops_at_alarms(checked)}
        />
        "Pause at alarms"
      </label>
    </header>
    <div class="desk"><Transport/><Notice/><LoadMeter/></div>
    <div class="wall">
      <Lanes/>
      <aside><EventDisplay/><Goals/><Ledger/></aside>
    </div>
    if playback.has_reached_dawn { <Debrief/> }
    <div class="logs"><Calls/><Changes/></div>
    <tooltips.Tooltips/>
  </main>
}
