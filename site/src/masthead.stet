// The page's title, and the choices that apply to a whole night.
import widgets/dialog
import ./navigation
import ./night { night_count }
import ./playback
import ./shift

pub view Masthead(on.help) {
  <header>
    <h1>"Trigger Shift Replay"</h1>
    <p>"A night at the Lantern detector. Every trigger, rate and particle here is fictional."</p>
    <div class="options">
      <label>
        <input
          type="checkbox"
          role="switch"
          checked={playback.stops_at_alarms}
          on.change={playback.set_stops_at_alarms(checked)}
        />
        "Pause at alarms"
      </label>
      <select
        aria-label="Night"
        value={shift.night.number}
        on.change={navigation.open_night(value)}
      >
        for number in 1..=night_count { <option value="{number}">"Night {number}"</option> }
      </select>
      <button class="ghost small" on.click={start_over()}>"Start over"</button>
      <button class="small" on.click={on.help()}>"How it works"</button>
    </div>
  </header>
}

action start_over() {
  skip if running

  playback.pause_and_save()
  detail = "Your changes to this night will be erased, and its rare events hidden again."
  if await dialog.confirm(
    "Start this night over?",
    detail: detail,
    accept: "Erase and start over",
    is_destructive: true,
  ) {
    navigation.start_over()
  }
}
