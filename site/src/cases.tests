// Shifts on the first night whose results the owner has given, for other tests to share.
import ./plan { Change }
import ./triggers { Prescale, Trigger }

// The minute of the night for a time on the wall, such as "01:23".
pub fn minute_of(time: Str) -> Int {
  (some(hour), some(minute)) =
    (time[..2].to_int(), time[3..].to_int()) else panic("it isn't a time")
  (hour + 2) % 24 * 60 + minute
}

pub fn change_at(time: Str, trigger: Trigger, prescale: Prescale) -> Change {
  Change { at: minute_of(time) * 600, trigger, prescale }
}

pub const ruinous: List<Change> = [
  change_at("22:00", :soft, 1),
  change_at("22:00", :jet, 50),
  change_at("22:00", :photon, 50),
  change_at("22:00", :muon, 50),
  change_at("22:00", :missing, 50),
]

// Photon is raised for the noisy channel, and then lowered never, at the all-clear, or in two
// steps.
pub const forgetful: List<Change> = [change_at("22:00", :soft, 5), change_at("23:57", :photon, 20)]
pub const prompt: List<Change> = forgetful + [change_at("01:23", :photon, 1)]

pub const late: List<Change> =
  forgetful + [change_at("01:23", :photon, 10), change_at("03:00", :photon, 1)]

pub const careful: List<Change> = [
  change_at("22:00", :soft, 5),
  change_at("22:00", :jet, 2),
  change_at("23:00", :jet, 1),
  change_at("23:57", :photon, 10),
  change_at("01:23", :photon, 1),
  change_at("01:23", :soft, 2),
  change_at("02:18", :soft, 50),
  change_at("03:02", :soft, 1),
]
