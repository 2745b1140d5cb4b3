// The shift that's on the screen.
import ./night { Night }
import ./plan { Plan }
import ./replay { Replay }

pub var replay = Replay(Night(1), Plan())

live night = @replay.night

pub live untouched = Replay(@night, Plan())
