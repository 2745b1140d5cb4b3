// One gauge's glowing trace, over the faint one of the untouched night. Once the shift has been
// played to its end, the part of her run that lies past the playhead shows dimly too.
import ./clock { Tick, night_minutes, night_ticks }
import ./gauges { Gauge, Readings }
import ./playback
import ./shift

// How far across a trace a moment is, in percent.
pub fn across(moment: Tick) -> F64 { 100.0 * F64(moment) / F64(night_ticks) }

// The drawing's own units are minutes across and the gauge's units up, so each point is a reading.
pub view Trace(gauge: Gauge, label: Str, full_scale: Int) {
  live mine: Readings = gauges.readings(shift.replay, gauge)
  live line = points(@mine[..playback.minute])
  live whole_night = points(@mine)
  live ghost = points(gauges.readings(shift.untouched, gauge))

  <svg
    viewBox="0 0 {night_minutes} {full_scale}"
    preserveAspectRatio="none"
    role="img"
    aria-label={label}
  >
    <g transform="matrix(1 0 0 -1 0 {full_scale})">
      <polyline class="untouched" points={@ghost}/>
      if shift.is_revealed { <polyline class="ahead" points={@whole_night}/> }
      if playback.minute > 0 {
        <polygon class="wash" points="1,0 {@line} {playback.minute},0"/>
        <polyline class="glow" points={@line}/>
        <polyline class="mine" points={@line}/>
      }
    </g>
  </svg>
}

// A minute's reading is drawn at the minute's end, which is when it's known.
fn points(readings: [F64]) -> Text {
  List.filled_by(readings.size, minute => "{minute + 1},{readings[minute].to_fixed(1)}").join(" ")
}
