// The crew's calls so far, and the trainee's changes. Each time in it leads to that moment.
import icons { Icon }
import ./clock { Tick, exact_time }
import ./playback
import ./shift

pub view Calls() {
  live heard = shift.crew_calls.filter(call => call.at <= playback.now)

  <section id="calls" class="panel">
    <header><h2>"Logbook"</h2></header>
    <ol>
      for call in @heard key call.at {
        <li class.alarm={call.is_alarm}><Stamp at={call.at}/><span>{call.title}</span></li>
      }
    </ol>
  </section>
}

pub view Changes() {
  <section id="changes" class="panel" tabindex="-1">
    <header><h2>"Your changes"</h2></header>
    if shift.plan.changes.is_empty() {
      <p>"None yet. A change holds from the playhead until that trigger's next change."</p>
    }
    <ol>
      for change in shift.plan.changes key (change.at, change.trigger) {
        <li class="tint-{change.trigger.name}">
          <Stamp at={change.at}/>
          <span><b>{change.trigger.label}</b>" keeps 1 in {change.prescale}"</span>
          if change.at > playback.now { <small>"still ahead"</small> }
          <button
            class="ghost icon small"
            aria-label="Take back the {change.trigger.label} change at {exact_time(change.at)}"
            data-tip="Take back"
            on.click={shift.take_back(change)}
          >
            <Icon name={icons.x}/>
          </button>
        </li>
      }
    </ol>
  </section>
}

view Stamp(at: Tick) {
  <button class="link" aria-label="Go to {exact_time(at)}" on.click={playback.move_and_save(at)}>
    {exact_time(at)}
  </button>
}
