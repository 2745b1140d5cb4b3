// What the browser keeps between visits: the last night that was open, and each night's progress.
import storage
import ./clock { Tick }
import ./night { NightNumber, night_count }
import ./old_save { OldSave }
import ./plan { Change }
import ./progress { Reveal, Place, Progress, Update, Work }

pub var saves_by_other_tabs = 0

fn hear_other_tab() { @saves_by_other_tabs +%= 1 }

// This stands in for each key below that has nothing readable under it.
live retired = storage.slot("shifts", OldSave {}, on.outside_change: hear_other_tab())

live last_opened = storage.slot<NightNumber>("last-night", @retired.value.last_night)

// One night's three keys.
helper night_slots(number: NightNumber) {
  live fallback = @retired.value.progress(number)

  live work =
    storage.slot<Work>("night-{number}/work", @fallback.work, on.outside_change: hear_other_tab())

  // This key keeps the name that it was first saved under.
  // This key keeps the name that it was first saved under.
  live revealed = storage.slot<Reveal>(
    "night-{number}/dawn",
    @fallback.revealed,
    on.outside_change: hear_other_tab(),
  )

  live place = storage.slot<Place>("night-{number}/place", @fallback.place)
  pub live progress = Progress { work: @work.value, revealed: @revealed.value, place: @place.value }

  pub fn save(update: Update) {
    // A tab that was frozen hasn't heard what others saved meanwhile.
    @retired.read_again()
    @work.read_again()
    @revealed.read_again()
    @place.read_again()
    var next = copy @progress
    next.apply(update)

    // A key is written only if this update alters it, or there was no room for the last that did.
    if next.work != @work.value or @work.has_failed { @work.change(it => it = copy next.work) }
    if next.revealed != @revealed.value or @revealed.has_failed {
      @revealed.change(it => it = next.revealed)
    }

    if next.place != @place.value or @place.has_failed { @place.set(next.place) }
  }
}

// A slot's key is fixed, and slots can't be put in a list, returned or given to a closure. So each
// night is named to make its slots, to read them and to write them. If `night_count` changes,
// `nights` doesn't compile, and `save` isn't proved, until each has every night.
live night_1 = night_slots(1)
live night_2 = night_slots(2)
live night_3 = night_slots(3)
live night_4 = night_slots(4)
live night_5 = night_slots(5)
live night_6 = night_slots(6)
live night_7 = night_slots(7)
live night_8 = night_slots(8)
live night_9 = night_slots(9)
live night_10 = night_slots(10)
live night_11 = night_slots(11)
live night_12 = night_slots(12)

live nights: [Progress; night_count] = [
  @night_1.progress,
  @night_2.progress,
  @night_3.progress,
  @night_4.progress,
  @night_5.progress,
  @night_6.progress,
  @night_7.progress,
  @night_8.progress,
  @night_9.progress,
  @night_10.progress,
  @night_11.progress,
  @night_12.progress,
]

fn save(night: NightNumber, update: Update) {
  match night {
    1 => @night_1.save(update)
    2 => @night_2.save(update)
    3 => @night_3.save(update)
    4 => @night_4.save(update)
    5 => @night_5.save(update)
    6 => @night_6.save(update)
    7 => @night_7.save(update)
    8 => @night_8.save(update)
    9 => @night_9.save(update)
    10 => @night_10.save(update)
    11 => @night_11.save(update)
    12 => @night_12.save(update)
  }
}

pub fn last_night() -> NightNumber { @last_opened.value }

pub fn of_night(night: NightNumber) -> Progress { @nights[night - 1] }

pub fn open(night: NightNumber) { @last_opened.set(night) }

pub fn set(night: NightNumber, change: Change) { save(night, :set(change)) }

pub fn take_back(night: NightNumber, change: Change) { save(night, :take_back(change)) }

pub fn move_to(night: NightNumber, moment: Tick) {
  open(night)
  save(night, :move(moment))
}

pub fn play_to(night: NightNumber, moment: Tick, begun_in_attempt: Int) {
  open(night)
  save(night, :play(moment, begun_in_attempt))
}

pub fn erase(night: NightNumber) {
  open(night)
  save(night, :start_over)
}
