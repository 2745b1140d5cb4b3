// The detector's electronics, one tick at a time: trigger, prescale, buffer and readout.
import ./clock { Tick, night_ticks, ticks_per_minute }
import ./night { Crossing, ReadoutRate }
import ./tally { Count, Fate, Tally }
import ./triggers { Prescale, Trigger, is_kept, trigger_count }

pub const buffer_size = 12

// Every count runs from the start of the shift, so a rate is the difference between two Detectors.
pub type Detector {
  // How many ticks it has run.
  pub readonly ticks: Tick = 0,
  pub readonly tally: Tally = Tally {},
  fired: [Count; trigger_count] = [0; trigger_count],
  passed: [Count; trigger_count] = [0; trigger_count],
  // The firings that had a real collision behind them, and those of them that were recorded.
  real: [Count; trigger_count] = [0; trigger_count],
  real_recorded: [Count; trigger_count] = [0; trigger_count],
  // The buffer is a ring, in which the nth recorded event has the slot n % buffer_size.
  slots: [Crossing; buffer_size] = [Crossing.empty; buffer_size],
  pub readonly buffered: Int = 0,
  pub readonly written: Count = 0,
  // The readout adds its rate to this in each tick, and writes an event for each
  // `ticks_per_minute`.
  progress: Int = 0,
  pub readonly dead_ticks: Count = 0,
  // The sum of `buffered` over every tick, for averages.
  pub readonly buffered_ticks: Int = 0,
}
  claim 0 <= @buffered <= buffer_size
  // An event that counts as recorded is never dropped afterward.
  claim @tally.recorded == @written + @buffered
  // No count can outrun the clock, which is why none of them overflows.
  claim @tally.total() <= @ticks and @dead_ticks <= @ticks
  claim 0 <= @buffered_ticks <= @ticks * buffer_size
  claim every i in 0..trigger_count { @passed[i] <= @fired[i] <= @tally.total() }
  claim every i in 0..trigger_count { @real_recorded[i] <= @real[i] <= @fired[i] }
  claim every i in 0..trigger_count { @real_recorded[i] <= @tally.recorded }
  claim 0 <= @progress < ticks_per_minute

pub fn Detector.new() -> Detector { Detector {} }

pub fn Detector.is_full(self) -> Bool { @buffered == buffer_size }

// How many events have fired a trigger.
pub fn Detector.firings(self, trigger: Trigger) -> Count { @fired[Int(trigger)] }

// How many of those its prescale has let through.
pub fn Detector.passes(self, trigger: Trigger) -> Count { @passed[Int(trigger)] }

// How many real collisions have fired a trigger, which leaves out noise and halo.
pub fn Detector.collisions(self, trigger: Trigger) -> Count { @real[Int(trigger)] }

// How many of those were recorded.
pub fn Detector.collisions_recorded(self, trigger: Trigger) -> Count {
  @real_recorded[Int(trigger)]
}

// The Soft events that have been recorded.
pub fn Detector.calibration(self) -> Count { @collisions_recorded(:soft) }

// The events in the buffer, oldest first.
pub fn Detector.waiting(self) -> List<Crossing> {
  List.filled_by(@buffered, i => @slots[(@written + i) % buffer_size])
}

// What would become of a crossing in the next tick, where `prescale` is that of its trigger.
pub fn Detector.fate(self, crossing: Crossing, prescale: Prescale) -> Fate? {
  claim (result is none) == (crossing == :empty)
  claim (result == Fate.rejected) == (crossing == :dull)

  // Nothing is blamed on a prescale that wasn't set, or on a buffer that had room.
  claim if result == Fate.skipped { prescale > 1 }
  claim if result == Fate.lost { @buffered == buffer_size }
  claim if result == Fate.recorded { @buffered < buffer_size }

  // The prescale decides first, from its own trigger's firings.
  claim if crossing is :collision(trigger) | :false_alarm(trigger) {
    (result == Fate.skipped) == not is_kept(@firings(trigger), prescale)
  }

  if crossing == :empty { return none }
  trigger = crossing.trigger() else return Fate.rejected
  if not is_kept(@firings(trigger), prescale) { return Fate.skipped }
  if @is_full() { Fate.lost } else { Fate.recorded }
}

spec fn one_if(condition: Bool) -> Int {
  if condition { 1 } else { 0 }
}

// All that the readout has done, where it takes `ticks_per_minute` to write one event.
pub spec fn Detector.work_done(self) -> Int { @written * ticks_per_minute + @progress }

// Whether the readout worked at a rate in a tick, or else had nothing to write.
pub spec fn reads_out_at(rate: Int, before: Detector, after: Detector) -> Bool {
  has_work = after.tally.recorded > before.written
  after.work_done() == before.work_done() + (if has_work { rate } else { 0 })
}

// The detector one tick later.
pub fn Detector.ticked(
  take self,
  crossing: Crossing,
  prescale: Prescale,
  readout_rate: ReadoutRate,
) -> Detector {
  proved require @ticks < night_ticks
  claim result.ticks == @ticks + 1

  // An event adds one to the count of its fate, and nothing to any other.
  claim every fate: Fate {
    result.tally.count(fate)
      == @tally.count(fate) + (if @fate(crossing, prescale) == fate { 1 } else { 0 })
  }

  // These are the counts behind the prescales, the traces and the goals.
  claim every trigger: Trigger {
    fires = crossing == :collision(trigger) or crossing == :false_alarm(trigger)
    passes = fires and @fate(crossing, prescale) != Fate.skipped
    result.firings(trigger) == @firings(trigger) + one_if(fires)
      and result.passes(trigger) == @passes(trigger) + one_if(passes)
  }

  claim every trigger: Trigger {
    is_real = crossing == :collision(trigger)
    is_recorded = is_real and @fate(crossing, prescale) == Fate.recorded
    result.collisions(trigger) == @collisions(trigger) + one_if(is_real)
      and result.collisions_recorded(trigger) == @collisions_recorded(trigger) + one_if(is_recorded)
  }

  claim result.dead_ticks == @dead_ticks + one_if(@buffered == buffer_size)
  claim result.buffered_ticks == @buffered_ticks + @buffered

  // The buffer never fills because the readout was idle or slow.
  claim reads_out_at(readout_rate, self, result)

  var next = self
  next.ticks += 1
  if next.is_full() { next.dead_ticks += 1 }
  next.buffered_ticks += next.buffered
  next.receive(crossing, prescale)
  next.read_out(readout_rate)
  next
}

fn Detector.receive(edit self, crossing: Crossing, prescale: Prescale) {
  proved require @tally.total() < @ticks

  fate = @fate(crossing, prescale) else return
  if crossing.trigger() is some(trigger) {
    @fired[Int(trigger)] += 1
    if fate != :skipped { @passed[Int(trigger)] += 1 }
  }

  if crossing is :collision(trigger) {
    @real[Int(trigger)] += 1
    if fate == :recorded { @real_recorded[Int(trigger)] += 1 }
  }

  if fate == :recorded {
    @slots[@tally.recorded % buffer_size] = crossing
    @buffered += 1
  }

  @tally.add(fate)
}

fn Detector.read_out(edit self, rate: ReadoutRate) {
  if @buffered == 0 { return }
  @progress += rate
  if @progress >= ticks_per_minute {
    @progress -= ticks_per_minute
    @buffered -= 1
    @written += 1
  }
}
