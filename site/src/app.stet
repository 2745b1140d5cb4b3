// Trigger Shift Replay: a practice night at the trigger desk of an invented detector.
import widgets/tooltips
import ./lanes { Lanes }
import ./ledger { Goals, Ledger }
import ./load_meter { LoadMeter }
import ./transport { Transport }

view Page() {
  <main class="dark">
    <header>
      <h1>"Trigger Shift Replay"</h1>
      <p>"A night at the Lantern detector. Every trigger, rate and particle here is fictional."</p>
    </header>
    <div class="desk"><Transport/><LoadMeter/></div>
    <div class="wall">
      <Lanes/>
      <aside><Ledger/><Goals/></aside>
    </div>
    <tooltips.Tooltips/>
  </main>
}
