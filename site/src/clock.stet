// The night's clock. Time is a whole number of ticks, so nothing is ever rounded differently at a
// different playback speed. The beams cross once in each tick.

pub const ticks_per_second = 10
pub const ticks_per_minute = 60 * ticks_per_second
pub const night_minutes = 8 * 60
pub const night_ticks = night_minutes * ticks_per_minute

const first_hour = 22

// A moment of the night, as the number of ticks that are over. The shift ends at `night_ticks`.
pub type Tick = Int where 0 <= it <= night_ticks

// The same in whole minutes.
pub type Minute = Int where 0 <= it <= night_minutes

// The moment that's `ticks` later, or earlier if that's negative, as far as the night goes.
pub fn moved(from: Tick, ticks: Int) -> Tick {
  claim result == max(0, min(from + ticks, night_ticks))

  from + ticks.clamp(-from, night_ticks - from)
}

// The time on the control room's wall, such as "01:05".
pub fn hour_and_minute(at: Tick) -> Text {
  minutes = at / ticks_per_minute
  "{((first_hour + minutes / 60) % 24).zero_pad(2)}:{(minutes % 60).zero_pad(2)}"
}

// The same to the second, such as "01:05:09".
pub fn exact_time(at: Tick) -> Text {
  "{hour_and_minute(at)}:{(at / ticks_per_second % 60).zero_pad(2)}"
}

expect exact_time(0) == "22:00:00"
expect exact_time(71_999) == "23:59:59"
expect exact_time(72_000) == "00:00:00"
expect exact_time(night_ticks) == "06:00:00"
expect moved(100, 50) == 150 and moved(100, -101) == 0
expect moved(100, Int.max_value()) == night_ticks
