// The banner that says what's going on: the crew's latest call, the result, or a chosen rare event.
import icons { Icon }
import ./calls { Call }
import ./clock { exact_time, hour_and_minute, moved, ticks_per_minute }
import ./hindsight
import ./navigation
import ./playback
import ./rare { Sighting }
import ./shift
import ./story
import ./wording { listed }

pub view Notice() {
  live latest = shift.crew_calls.last_where(call => call.at <= playback.now)

  <section id="notice" class="panel" role="status" tabindex="-1">
    if story.sighting is some(sighting) {
      <Story sighting={sighting}/>
    } else if playback.is_over {
      <Result/>
    } else if @latest is some(call) {
      <Message call={call}/>
    }
  </section>
}

view Message(call: Call) {
  live still_on = call.left_on.filter(it => it.covers(playback.now)).map(it => "{it.trigger.label}")

  <div class="message" class.alarm={call.is_alarm} class.reminder={not @still_on.is_empty()}>
    <h2><time>{hour_and_minute(call.at)}</time>" {call.title}"</h2>
    <p>
      match @still_on {
        [] => "{call.advice}"
        [only] => "{only} is left on: its prescale is still higher than before the mishap."
        else => "{listed(@still_on)} are left on: their prescales are still higher than before the mishap."
      }
    </p>
  </div>
}

view Result() {
  live mine = hindsight.mine.count(it => it.fate == :recorded)
  live untouched = hindsight.untouched.count(it => it.fate == :recorded)

  <div class="message">
    <h2><time>"06:00"</time>" You recorded {@mine} of {hindsight.mine.size} rare events"</h2>
    <p>
      "Left untouched, the night would have recorded {@untouched}. "
      "Each diamond under the traces is a rare event. Click one to jump to its moment."
    </p>
  </div>
  <button class="small" on.click={navigation.scroll_to_debrief()}>"Read the debrief"</button>
}

view Story(sighting: Sighting) {
  <div class="message story tint-{sighting.fate.name}">
    <h2>
      <time>{exact_time(sighting.at)}</time>" A {sighting.species.label} was {sighting.fate.name}"
    </h2>
    <p>{sighting.reason()}</p>
    if sighting.fate != :recorded {
      <p>"Step back and change a prescale to see if you can save it."</p>
    }
  </div>
  <button class="small" on.click={playback.move_and_save(moved(sighting.at, -ticks_per_minute))}>
    "A minute before"
  </button>
  <button class="ghost icon small" aria-label="Close this event" on.click={story.close()}>
    <Icon name={icons.x}/>
  </button>
}
