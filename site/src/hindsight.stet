// What the trainee is told once the shift is over, and which rare event she's looking into.
import ./clock { Tick }
import ./playback
import ./rare { RareEvent }
import ./shift

var chosen_tick: Tick? = none

// Everything about rare events comes from this list, so no view can give one away early.
live events: List<RareEvent> = if playback.has_reached_dawn {
  rare.of_night(shift.night)
} else {
  []
}

pub live mine = @events.map(event => rare.sighting(shift.replay, event))
pub live untouched = @events.map(event => rare.sighting(shift.untouched, event))
pub live chosen = @mine.first_where(sighting => sighting.at == @chosen_tick)

// The playhead stops on the event's own tick, where a change is just in time to affect it.
pub fn jump_to(at: Tick) {
  @chosen_tick = at
  playback.pause_at(at)
  Window.scroll_into_view("notice")
}

pub fn close() { @chosen_tick = none }
