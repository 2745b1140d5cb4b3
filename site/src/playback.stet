// The playhead. It only chooses which moment of the replay is shown.
import ./calls
import ./clock {
  Minute, Tick, moved, night_minutes, night_ticks, ticks_per_minute, ticks_per_second,
}
import ./hindsight
import ./saving
import ./shift

// `rate` is how many ticks go by in a second of playback.
pub table Speed | label: Str  | rate: Int {
  real          | "Real time" | ticks_per_second
  slow          | "1 min/s"   | ticks_per_minute
  usual         | "4 min/s"   | 4 * ticks_per_minute
  fast          | "15 min/s"  | 15 * ticks_per_minute
}

// A hidden tab gets no frames, and the night shouldn't run on unwatched.
const longest_frame_ms = 250.0

pub var now: Tick = saving.of_night(saving.last_night()).left_at()
pub var is_playing = false
pub var speed = Speed.usual
pub var stops_at_alarms = true

// If another window starts the night over, playback goes on here but no longer saves anything.
var begun_in_attempt = 0

pub live minute: Minute = @now / ticks_per_minute
pub live is_over = @now == night_ticks
pub live is_revealed = saving.of_night(shift.night.number).is_revealed()

pub fn toggle() {
  if @is_playing or @is_over { return pause() }
  @is_playing = true
  @begun_in_attempt = saving.of_night(shift.night.number).work.attempt

  // A chosen event would cover the alarms that playback stops for.
  hindsight.close()
}

pub fn set_speed(chosen: Speed) { @speed = chosen }

pub fn set_stops_at_alarms(stops: Bool) { @stops_at_alarms = stops }

pub fn pause_at(moment: Tick) {
  stop_at(moment)
  saving.move_to(shift.night.number, @now)
}

fn stop_at(moment: Tick) {
  @now = moment
  @is_playing = false
  if @is_over { hindsight.close() }
}

pub fn pause() {
  if @is_playing { pause_at(@now) }
}

// Goes to where the night was left.
pub fn resume() {
  hindsight.close()
  @now = saving.of_night(shift.night.number).left_at()
  @is_playing = false
}

fn save_played_place() { saving.play_to(shift.night.number, @now, @begun_in_attempt) }

pub fn skip(minutes: Int) {
  require -night_minutes <= minutes <= night_minutes

  pause_at(moved(@now, minutes * ticks_per_minute))
}

fn advance(ticks: Int) {
  next = moved(@now, ticks)
  if @stops_at_alarms and calls.next_stop(shift.crew_calls, @now, next) is some(stop) {
    interrupt(stop)
  } else if next == night_ticks {
    interrupt(next)
  } else {
    @now = next
  }
}

// When playback stops by itself, the banner says why, and on a phone that may be out of sight.
fn interrupt(moment: Tick) {
  stop_at(moment)
  save_played_place()
  Window.scroll_into_view("notice")
}

task keep_place {
  run while @is_playing

  loop {
    before = @now
    await sleep(1s)

    // A hidden tab's playhead stands still, and she may be at work in another.
    if @now != before { save_played_place() }
  }
}

task play {
  run while @is_playing

  var last_frame = await Window.next_frame(), ticks_due = 0.0
  while @is_playing {
    frame = await Window.next_frame()
    ticks_due += min(frame - last_frame, longest_frame_ms) * F64(@speed.rate) / 1000.0
    last_frame = frame
    ticks = ticks_due.to_int_clamped(0, night_ticks)
    ticks_due -= F64(ticks)
    advance(ticks)
  }
}
