// The running totals: what became of every event so far.
import ./playback
import ./shift
import ./tally { Fate }

pub view Ledger() {
  live mine = playback.detector.tally
  live untouched = shift.untouched.at(playback.now).tally

  <section id="ledger" class="panel">
    <header>
      <h2>"Every event so far"</h2>
      <p class="figure"><b>{@mine.total().with_commas()}</b></p>
    </header>
    <dl>
      for fate in Fate.all {
        <div class="tint-{fate.name}">
          <dt>{fate.label}<small>{fate.meaning}</small></dt>
          <dd>
            <b>{@mine.count(fate).with_commas()}</b>
            <small>"untouched {@untouched.count(fate).with_commas()}"</small>
          </dd>
        </div>
      }
    </dl>
  </section>
}
