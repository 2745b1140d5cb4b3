// The ways of going somewhere that take more than the playhead: to another night, to a fresh
// attempt, to a rare event, and between the desk and the debrief.
must not panic

import ./clock { Tick }
import ./night { NightNumber }
import ./playback
import ./saving
import ./shift
import ./story

pub fn open_night(number: NightNumber) {
  playback.pause_and_save()
  shift.open(number)
  playback.return_to_saved_place()
}

pub fn start_over() {
  shift.start_over()
  playback.return_to_saved_place()
}

task follow_other_tabs {
  restart on saving.saves_by_other_tabs, playback.is_over

  shift.catch_up()

  // A night that has been started over has no result to show at 06:00.
  if playback.is_over and not shift.is_revealed { playback.return_to_saved_place() }
}

// The playhead stops on the event's own tick, where a change is just in time to affect it.
pub fn go_to_event(at: Tick) {
  story.open(at)
  playback.move_and_save(at)
  Window.scroll_into_view("notice")
}

pub fn leave_debrief_for_event(at: Tick) {
  go_to_event(at)
  scroll_to_desk()
}

// This is for a mishap or a change, whose notice a story would cover.
pub fn leave_debrief_for_moment(at: Tick) {
  story.close()
  playback.move_and_save(at)
  scroll_to_desk()
}

// The desk is a screen above the debrief, so a jump from there has to bring it back into view.
fn scroll_to_desk() {
  Window.focus("notice")
  Window.scroll_to("top")
}

pub fn scroll_to_debrief() {
  Window.focus("debrief")
  Window.scroll_to("debrief")
}
