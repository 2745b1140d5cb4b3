// A picture of the event at the playhead, and of the buffer that it finds.
import ./clock { Tick, exact_time }
import ./detector { buffer_size }
import ./hindsight
import ./night { Crossing }
import ./playback
import ./shift
import ./sketch { Stroke, calorimeter_edge, outer_edge, tracker_edge }
import ./triggers { Trigger }
import ./wording { buffer_contents }

// Any more than this would be a flicker.
const pictures_a_second = 3

// Where the playhead was when the latest picture fell due.
fn pictured_moment() -> Tick {
  now = playback.now
  if playback.is_playing {
    now - now % playback.speed.rate.ceil_div(pictures_a_second)
  } else {
    now
  }
}

pub view EventDisplay() {
  live firing = shift.night.next_firing(pictured_moment())

  <section id="display" class="panel">
    if @firing is some((at, trigger)) {
      <Event at={at} trigger={trigger}/>
    } else {
      <header><h2>"The beam is off"</h2></header>
      <CrossSection strokes={[]}/>
      <Buffer waiting={playback.detector.waiting()}/>
    }
  </section>
}

view Event(at: Tick, trigger: Trigger) {
  live crossing = shift.night.crossing(at)
  live detector = shift.replay.at(at)

  // The event may be a few ticks ahead of the playhead, where no change counts yet.
  live fate = @detector.fate(@crossing, shift.plan.prescale(trigger, min(at, playback.now)))
  live species = hindsight.mine.first_where(sighting => sighting.at == at)?.species
  live name = if @crossing is :false_alarm(_) {
    "Noise"
  } else {
    @species?.label else trigger.label
  }

  <header>
    <h2>
      if playback.is_playing { "Sample event" } else { "Next event" }
    </h2>
    <p class="figure">{exact_time(at)}</p>
  </header>
  <CrossSection
    class="tint-{trigger.name}"
    strokes={sketch.of_event(@crossing, at, @species is not none)}
  />
  <p class="caption">
    <span class="tint-{trigger.name}">{@name}</span>
    if @fate is some(fate) { <span class="tint-{fate.name}">{fate.label}</span> }
  </p>
  <Buffer waiting={@detector.waiting()}/>
}

view CrossSection(strokes: [Stroke], ...svg) {
  <svg viewBox="-100 -100 200 200" role="img" aria-label="The detector, seen along the beam" ...>
    for layer in 1..=4 {
      <circle class="tracker" r={tracker_edge * F64(layer) / 4.0}/>
    }
    <circle class="calorimeter" r={calorimeter_edge - 13.0} pathLength="64"/>
    <circle class="chambers" r={outer_edge - 11.0} pathLength="12"/>
    <circle class="chambers" r={outer_edge - 4.0} pathLength="12" transform="rotate(15)"/>
    <g class="strokes">
      for i, stroke in strokes key i { <path class={stroke.pen.name} d={stroke.path}/> }
    </g>
  </svg>
}

view Buffer(waiting: [Crossing]) {
  live contents = if waiting.is_empty() { "nothing" } else { buffer_contents(waiting) }

  <div
    class="buffer"
    class.full={waiting.size == buffer_size}
    role="img"
    aria-label="The buffer holds {@contents}"
  >
    <small>"Buffer"</small>
    for slot in 0..buffer_size {
      if waiting.get(slot) is some(crossing) and crossing.trigger() is some(trigger) {
        <span
          class="slot taken tint-{trigger.name}"
          class.noise={crossing is :false_alarm(_)}
        ></span>
      } else {
        <span class="slot"></span>
      }
    }
  </div>
}
