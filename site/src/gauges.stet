// The figures on the dashboard, worked out from a replay.
must not panic

import ./clock { night_minutes, ticks_per_minute }
import ./detector { Detector, buffer_size }
import ./night { brightness }
import ./replay { Replay }
import ./triggers { Trigger }

// A trigger's rate is what passes its prescale.
pub type Gauge = beam | rate(Trigger) | buffer | dead_time

// A gauge's reading for each minute of the night.
pub type Readings = List<F64> where it.size == night_minutes

pub fn readings(replay: Replay, gauge: Gauge) -> Readings {
  List.filled_by(night_minutes, minute => {
    before = replay.checkpoints[minute]
    after = replay.checkpoints[minute + 1]
    match gauge {
      :beam => F64(brightness(minute)) / 10.0
      :rate(trigger) => F64(after.passes(trigger) - before.passes(trigger))
      :buffer => F64(after.buffered_ticks - before.buffered_ticks) / F64(ticks_per_minute)
      :dead_time => percent(after.dead_ticks - before.dead_ticks, ticks_per_minute)
    }
  })
}

// The top of a gauge's scale. No prescale can exceed it or move it, so a change never redraws the
// part of a trace that came before it.
pub fn full_scale(replay: Replay, gauge: Gauge) -> Int {
  match gauge {
    :beam | :dead_time => 100
    :buffer => buffer_size
    :rate(trigger) => busiest_minute(replay.checkpoints, trigger).ceil_div(10) * 10
  }
}

fn busiest_minute(checkpoints: [Detector], trigger: Trigger) -> Int {
  var most = 1
  for i in 1..checkpoints.size {
    most = max(most, checkpoints[i].firings(trigger) - checkpoints[i - 1].firings(trigger))
  }

  most
}

fn percent(part: Int, whole: Int) -> F64 {
  if whole == 0 { 0.0 } else { 100.0 * F64(part) / F64(whole) }
}
