// Which rare event the trainee is looking into. The banner tells its story until that's closed.
must not panic

import ./clock { Tick }
import ./hindsight

var chosen_tick: Tick? = none

pub live sighting = hindsight.mine.first_where(it => it.at == @chosen_tick)

pub fn open(at: Tick) { @chosen_tick = at }

pub fn close() { @chosen_tick = none }
