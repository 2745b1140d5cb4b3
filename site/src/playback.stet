// The playhead. It only chooses which moment of the replay is shown.
must not panic

import ./calls
import ./clock { Minute, Tick, moved, night_ticks, ticks_per_minute, ticks_per_second }
import ./saving
import ./shift
import ./story

// `rate` is how many ticks go by in a second of playback.
pub table Speed | label: Str  | rate: Int {
  real          | "Real time" | ticks_per_second
  slow          | "1 min/s"   | ticks_per_minute
  usual         | "4 min/s"   | 4 * ticks_per_minute
  fast          | "15 min/s"  | 15 * ticks_per_minute
}

// How far the playhead goes at one press, back or forward.
pub const skip_minutes = 10

// A hidden tab gets no frames, and the night shouldn't run on unwatched.
const longest_frame_ms = 250.0

pub var now: Tick = saving.of_night(saving.last_night()).left_at()
pub var is_playing = false
pub var speed = Speed.usual
pub var stops_at_alarms = true

// If another window starts the night over, playback goes on here but no longer saves anything.
var begun_in_attempt = 0

pub live minute: Minute = @now / ticks_per_minute
pub live is_over = @now == night_ticks
pub live detector = shift.replay.at(@now)

pub fn toggle() {
  if @is_playing or @is_over { return pause_and_save() }
  @is_playing = true
  @begun_in_attempt = saving.of_night(shift.night.number).work.attempt

  // A story would cover the alarms that playback stops for.
  story.close()
}

pub fn set_speed(chosen: Speed) { @speed = chosen }

pub fn set_stops_at_alarms(stops: Bool) { @stops_at_alarms = stops }

// Every way of stopping comes through here. This neither saves nor scrolls.
fn rest_at(moment: Tick) {
  @now = moment
  @is_playing = false
  if @is_over { story.close() }
}

// A move of her own, which pauses playback.
pub fn move_and_save(moment: Tick) {
  rest_at(moment)
  saving.move_to(shift.night.number, @now)
}

pub fn pause_and_save() {
  if @is_playing { move_and_save(@now) }
}

pub fn rewind() { move_and_save(moved(@now, -skip_minutes * ticks_per_minute)) }

pub fn go_forward() { move_and_save(moved(@now, skip_minutes * ticks_per_minute)) }

// Pauses where the night was left, and saves nothing.
pub fn return_to_saved_place() {
  story.close()
  rest_at(saving.of_night(shift.night.number).left_at())
}

fn save_played_place() { saving.play_to(shift.night.number, @now, @begun_in_attempt) }

fn advance(ticks: Int) {
  next = moved(@now, ticks)
  call = if @stops_at_alarms { calls.next_stop(shift.crew_calls, @now, next) } else { none }
  if call is none and next < night_ticks {
    @now = next
    return
  }

  // When playback stops by itself, the banner says why, and on a phone that may be out of sight.
  rest_at(call else next)
  save_played_place()
  Window.scroll_into_view("notice")
}

task keep_place {
  run while @is_playing

  loop {
    before = @now
    await sleep(1s)

    // A hidden tab's playhead stands still, and she may be at work in another.
    if @now != before { save_played_place() }
  }
}

task play {
  run while @is_playing

  var last_frame = await Window.next_frame(), ticks_due = 0.0
  while @is_playing {
    frame = await Window.next_frame()
    ticks_due += min(frame - last_frame, longest_frame_ms) * F64(@speed.rate) / 1000.0
    last_frame = frame
    ticks = ticks_due.to_int_clamped(0, night_ticks)
    ticks_due -= F64(ticks)
    advance(ticks)
  }
}
