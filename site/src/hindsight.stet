// What the trainee is told once the night has been revealed.
import ./aftermath
import ./rare { Sighting }
import ./replay { Replay }
import ./shift
import ./worth { Appraisal, Figures }

var appraisal: Appraisal? = none

// Everything about rare events comes from here, so no view can give one away early.
fn sightings_if_revealed(replay: Replay) -> List<Sighting> {
  if shift.is_revealed { rare.sightings(replay) } else { [] }
}

pub live mine = sightings_if_revealed(shift.replay)
pub live untouched = sightings_if_revealed(shift.untouched)

pub live reports = shift.night.mishaps.map(mishap => {
  aftermath.report(mishap, shift.replay, shift.untouched, @mine)
})

// The worths of as many of her current changes, from the first on, as have been worked out.
pub live worths: List<Figures> = if shift.is_revealed {
  @appraisal?.worths_for(shift.replay) else []
} else {
  []
}

task appraise {
  run while shift.is_revealed
  restart on shift.night.number, shift.plan

  @appraisal = Appraisal(shift.replay)
  for _ in 0..shift.plan.changes.size {
    // The desk gets its turn to draw and to answer between one change and the next.
    await sleep(10ms)
    if edit @appraisal is some(appraisal) { appraisal.add_next() }
  }
}
