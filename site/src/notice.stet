// The banner that says what's going on at the playhead.
import ./clock { hour_and_minute }
import ./playback
import ./shift

pub view Notice() {
  live latest = shift.crew_calls.last_where(call => call.at <= playback.now)

  <section id="notice" class="panel" role="status">
    if @latest is some(call) {
      <div class="message" class.alarm={call.is_alarm}>
        <h2><time>{hour_and_minute(call.at)}</time>" {call.title}"</h2>
        <p>{call.advice}</p>
      </div>
    }
  </section>
}
