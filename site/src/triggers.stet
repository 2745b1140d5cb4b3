// The trigger menu of an invented detector.

// `peak_rate` is how many times a minute the trigger fires while the beam is at its brightest.
pub table Trigger | label: Str       | peak_rate: Int | purpose: Str {
  soft            | "Soft"           | 96             | "Glancing collisions, kept only for calibration."
  jet             | "Jet"            | 54             | "Sprays of particles. A few are Heavy Thistles."
  photon          | "Photon"         | 22             | "Flashes in the calorimeter. A few are Glimmer Pairs."
  muon            | "Muon"           | 14             | "Tracks that reach the outer ring. A few are Fourfold Wisps."
  missing         | "Missing energy" | 10             | "Lopsided collisions. A few are Phantom Recoils."
}

pub const trigger_count = 5

expect Trigger.all.size == trigger_count

// A prescale of N keeps one in every N events that fire a trigger.
pub type Prescale = Int where 1 <= it <= 50

pub const prescale_choices: List<Prescale> = [1, 2, 3, 5, 10, 20, 50]

// What the day shift left behind. No trigger that can see a rare event starts prescaled, so any
// rare event that's skipped was skipped by the trainee's own choice.
pub fn Trigger.untouched_prescale(self) -> Prescale {
  if self == :soft { 2 } else { 1 }
}

// Whether a prescale keeps an event, given how often its trigger has fired before. Counting from
// the start of the night means that a change doesn't reshuffle which events later prescales keep.
pub fn is_kept(earlier_firings: Int, prescale: Prescale) -> Bool {
  claim if prescale == 1 { result }

  earlier_firings % prescale == 0
}

// Any N firings in a row have one that's kept, and no second one.
pub proof fn one_in_n_is_kept(first: Size, prescale: Prescale) {
  claim any firing in first..first + prescale { is_kept(firing, prescale) }
  claim every gap in 1..prescale {
    not (is_kept(first, prescale) and is_kept(first + gap, prescale))
  }

  prove is_kept(first + (prescale - first % prescale) % prescale, prescale)
}

test "a prescale of N keeps exactly one of any N firings in a row" (
  first: u16,
  prescale: Prescale,
) {
  firings = List.filled_by(prescale, i => Int(first) + i)
  expect firings.count(firing => is_kept(firing, prescale)) == 1
}
