// The stack of gauges, which share one time axis.
import ./clock { hour_and_minute, night_ticks, ticks_per_minute }
import ./detector { buffer_size }
import ./gauges { Gauge }
import ./shift
import ./trace { Trace }
import ./triggers { Trigger }

pub view Lanes() {
  <section class="panel lanes" aria-label="Traces">
    <Hours/>
    <Lane gauge={:beam} name="beam" label="Beam" unit="%">"Brightness fades all night"</Lane>
    for trigger in Trigger.all {
      <Lane gauge={:rate(trigger)} name={trigger.name} label={trigger.label} unit="/min"></Lane>
    }
    <Lane gauge={:buffer} name="buffer" label="Readout buffer" unit=" slots">
      "Average in use, out of {buffer_size}"
    </Lane>
    <Lane gauge={:dead_time} name="dead" label="Dead time" unit="%">
      "Time blind with a full buffer"
    </Lane>
  </section>
}

view Hours() {
  <div class="axis">
    <p class="legend">
      <span class="key-mine">"Your run"</span><span class="key-untouched">"Left untouched"</span>
    </p>
    <div class="hours" aria-hidden="true">
      for at in 0..=night_ticks by 60 * ticks_per_minute { <span>{hour_and_minute(at)}</span> }
    </div>
  </div>
}

view Lane(gauge: Gauge, name: Literal, label: Str, unit: Str, children: view()) {
  live mine = gauges.readings(shift.replay, gauge)
  live untouched = gauges.readings(shift.untouched, gauge)
  live full_scale = gauges.full_scale(shift.untouched, gauge)

  <div id="lane-{name}" class="lane tint-{name}">
    <div class="heading">
      <h3>{label}</h3>
      <div class="detail">children()</div>
    </div>
    <div class="plot">
      <Trace
        label="{label} through the night"
        mine={@mine}
        untouched={@untouched}
        full_scale={@full_scale}
      />
      <span class="scale" aria-hidden="true">"{@full_scale}"</span>
    </div>
  </div>
}
