// What the trainee is told once the shift is over, and which rare event she's looking into.
import ./aftermath
import ./clock { Tick }
import ./playback
import ./rare { Sighting }
import ./replay { Replay }
import ./shift
import ./worth { Appraisal, Figures }

var chosen_tick: Tick? = none
var appraisal: Appraisal? = none

// Everything about rare events comes from here, so no view can give one away early.
fn sightings_if_revealed(replay: Replay) -> List<Sighting> {
  if playback.is_revealed { rare.sightings(replay) } else { [] }
}

pub live mine = sightings_if_revealed(shift.replay)
pub live untouched = sightings_if_revealed(shift.untouched)
pub live chosen = @mine.first_where(sighting => sighting.at == @chosen_tick)

pub live reports = shift.night.mishaps.map(mishap => {
  aftermath.report(mishap, shift.replay, shift.untouched, @mine)
})

// The worths of as many of her current changes, from the first on, as have been worked out.
pub live worths: List<Figures> = if playback.is_revealed {
  @appraisal?.worths_for(shift.replay) else []
} else {
  []
}

task appraise {
  run while playback.is_revealed
  restart on shift.night.number, shift.plan

  @appraisal = Appraisal(shift.replay)
  for _ in 0..shift.plan.changes.size {
    // The desk gets its turn to draw and to answer between one change and the next.
    await sleep(10ms)
    if edit @appraisal is some(appraisal) { appraisal.add_next() }
  }
}

// The playhead stops on the event's own tick, where a change is just in time to affect it.
pub fn jump_to(at: Tick) {
  @chosen_tick = at
  playback.pause_at(at)
  Window.scroll_into_view("notice")
}

pub fn close() { @chosen_tick = none }

// Goes from the debrief to a mishap or a change, whose notice a chosen event would cover.
pub fn revisit(at: Tick) {
  close()
  playback.pause_at(at)
  show_desk()
}

// The dashboard is a screen above the debrief, so a jump from there has to bring it back into view.
pub fn show_desk() {
  Window.focus("notice")
  Window.scroll_to("top")
}
