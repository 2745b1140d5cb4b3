// The stack of gauges, which share one time axis.
import ./clock { hour_and_minute, night_minutes, night_ticks, ticks_per_minute }
import ./detector { buffer_size }
import ./gauges { Gauge, Readings }
import ./playback
import ./prescales { ChangeFlags, LeftOnMark, PrescalePicker }
import ./rare_marks { RareKey, RareMarks }
import ./shift
import ./slider { Slider }
import ./trace { Trace, across }
import ./triggers { Trigger }

pub view Lanes() {
  <section class="panel lanes" aria-label="Traces">
    <Hours/>
    <Lane gauge={:beam} name="beam" label="Beam" unit="%">"Brightness fades all night"</Lane>
    for trigger in Trigger.all {
      <Lane gauge={:rate(trigger)} name={trigger.name} label={trigger.label} unit="/min">
        <PrescalePicker trigger={trigger}/>
      </Lane>
    }
    <Lane gauge={:buffer} name="buffer" label="Readout buffer" unit=" slots">
      "Average in use, out of {buffer_size}"
    </Lane>
    <Lane gauge={:dead_time} name="dead" label="Dead time" unit="%">
      "Time blind with a full buffer"
    </Lane>
    <div id="lane-rare" class="lane rare">
      <div class="heading"><h3>"Rare events"</h3><RareKey/></div>
      <div class="plot"><Playhead/><RareMarks/></div>
    </div>
  </section>
}

view Hours() {
  <div class="axis">
    <p class="legend">
      <span class="key-mine">"Your run"</span><span class="key-untouched">"Left untouched"</span>
    </p>
    <div class="hours" aria-hidden="true">
      for at in 0..=night_ticks by 60 * ticks_per_minute { <span>{hour_and_minute(at)}</span> }
    </div>
    <Slider/>
  </div>
}

view Lane(gauge: Gauge, name: Literal, label: Str, unit: Str, children: view()) {
  live mine: Readings = gauges.readings(shift.replay, gauge)
  live latest = @mine[..playback.minute].last()?.to_fixed(if gauge == :buffer { 1 } else { 0 })
  live full_scale = gauges.full_scale(shift.untouched, gauge)

  <div id="lane-{name}" class="lane tint-{name}">
    <div class="heading">
      <h3 data-tip={if gauge is :rate(trigger) { trigger.purpose } else { none }}>
        {label}
      </h3>
      if gauge is :rate(trigger) { <LeftOnMark trigger={trigger}/> }
      <p class="figure"><b>{@latest else "–"}</b>{unit}</p>
      <div class="detail">children()</div>
    </div>
    <div class="plot" role="presentation" on.click={move_to_pointer(event)}>
      <Trace gauge={gauge} label="{label} through the night" full_scale={@full_scale}/>
      <span class="scale" aria-hidden="true">"{@full_scale}"</span>
      if gauge is :rate(trigger) { <ChangeFlags trigger={trigger}/> }
      <Playhead/>
    </div>
  </div>
}

view Playhead() {
  <span class="playhead" style.left="{across(playback.now)}%"></span>
}

fn move_to_pointer(event: PointerEvent) {
  // A plot also hears clicks on its labels, which may lie off the end of the time axis.
  if not (0.0 <= event.x <= event.width) { return }
  minute = (event.x / event.width * F64(night_minutes)).round()
  playback.move_and_save(minute.to_int_clamped(0, night_minutes) * ticks_per_minute)
}
