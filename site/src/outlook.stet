// The forecasts for the moment at the playhead.
must not panic

import ./forecast { Projection }
import ./goals { Score }
import ./playback
import ./shift

var projection = Projection(shift.replay, playback.now)

// There are none for a moment after playback has passed a change.
pub live forecasts: Score? = @projection.forecasts_for(shift.night, shift.plan, playback.now)

task project {
  restart on shift.night.number, shift.plan.held_from(playback.now)

  @projection = Projection(shift.replay, playback.now)
  while not @projection.is_done() {
    // Playback gets its frames between one stride and the next. Paused, she's answered at once.
    if playback.is_playing { await sleep(1ms) }
    @projection.advance()
  }
}
