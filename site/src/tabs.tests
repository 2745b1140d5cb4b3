// However many tabs are open, the browser keeps what she did, in the order that she did it.
import random { Rng }
import test_tabs { BrowserTab, css, open_tab, wait }
import ./cases { change_at }
import ./clock { exact_time }
import ./screen { go_to_minute, open_at, open_saved, start_over, text_of }
import ./triggers { Trigger }

with test_tabs

type Step =
  | move
  | finish
  | set
  | take_back
  | read_guide
  | leave_playing
  | switch_night
  | start_over
  | reload

// What should be kept of a night. Every change here is to 1 in 3, and is a minute and a trigger.
data Kept { changes: List<(Int, Trigger)> = [], minute: Int = 0, is_revealed: Bool = false }

// A night is 0 or 1 here, for the first two.
data Desk { tab: BrowserTab, night: Int = 0, minute: Int = 0, is_hidden: Bool = false }
data Browser { nights: List<Kept> = [Kept {}, Kept {}], last_night: Int = 0 }

fn Browser.note_move(edit self, edit desk: Desk, minute: Int) {
  desk.minute = minute
  @last_night = desk.night
  @nights[desk.night].minute = minute
  if minute == 480 { @nights[desk.night].is_revealed = true }
}

fn Browser.note_opening(edit self, edit desk: Desk, night: Int) {
  desk.night = night
  desk.minute = @nights[night].minute
  @last_night = night
}

fn Browser.take_step(edit self, edit desk: Desk, step: Step, edit rng: Rng) {
  (tab, night, now) = (desk.tab, desk.night, desk.minute)
  if desk.is_hidden {
    tab.show()
    tab.click("Pause")
    desk.is_hidden = false
    @note_move(edit desk, now)
  }

  match step {
    :move | :finish => {
      minute = if step == :finish { 480 } else { rng.below(90) }
      if minute == now { return }
      go_to_minute(tab, minute)
      @note_move(edit desk, minute)
    }
    :set => {
      trigger = Trigger.all[rng.below(5)]
      if now == 480 or @nights[night].changes.any(it => it.1 == trigger) { return }
      tab.click("{trigger.label}: keep 1 in 3")
      @nights[night].changes.push((now, trigger))
    }
    :take_back => {
      (minute, trigger) = @nights[night].changes.pop() else return
      tab.click("Take back the {trigger.label} change at {exact_time(minute * 600)}")
    }
    :read_guide => {
      tab.click("How it works")
      tab.click("Back to the desk")
    }
    :leave_playing => {
      if now == 480 { return }
      tab.click("Real time")
      tab.click("Play")
      tab.hide()
      desk.is_hidden = true
    }
    :switch_night => {
      tab.type("Night", "Night {2 - night}")
      @note_opening(edit desk, 1 - night)
    }
    :start_over => {
      start_over(tab)
      @nights[night] = Kept {}
      @note_move(edit desk, 0)
    }
    :reload => {
      tab.reload()
      @note_opening(edit desk, @last_night)
    }
  }
}

fn Browser.expect_shown(self, desk: Desk) {
  kept = @nights[desk.night]
  expect desk.tab.value("Night") == "{desk.night + 1}"
  expect text_of(desk.tab, "#clock") == exact_time(desk.minute * 600)
  expect desk.tab.count(css(".mark")) == (if kept.is_revealed { 40 } else { 0 })
  expect desk.tab.texts(css("#changes b"))
    == kept.changes.sorted_by(it => it.0).map(it => "{it.1.label}")
}

// Opening a tab takes most of the time, so this draws a few long sessions and not many short ones.
test "two tabs that are used in any order lose nothing, and bring back nothing that was erased" {
  set_time_limit(5m)
  var rng = random.new(each(0..6)), browser = Browser {}
  var desks = [Desk { tab: open_tab("/") }, Desk { tab: open_tab("/") }]
  for _ in 0..80 {
    (which, step) = (rng.below(2), Step.all[rng.below(Step.all.size)])
    browser.take_step(edit desks[which], step, edit rng)
    wait(2s)
    for edit desk in desks {
      // A tab keeps its own playhead, unless that's at the dawn of a night that was started over.
      kept = browser.nights[desk.night]
      if desk.minute == 480 and not kept.is_revealed { desk.minute = kept.minute }
      browser.expect_shown(desk)
    }
  }
}

test "whatever she does first in a tab that slept, it keeps the change and the reveal that it missed" {
  (control, flags, clock) = each(
    ("Muon: keep 1 in 2", "1:5 1:3 1:2", "23:00:00"),
    ("Muon: keep 1 in 1", "1:5 1:3", "23:00:00"),
    ("Take back the Soft change at 22:00:00", "1:3", "23:00:00"),
    ("How it works", "1:5 1:3", "23:00:00"),
    ("Start over", "1:5 1:3", "23:00:00"),
    ("Back to 22:00", "1:5 1:3", "22:00:00"),
  )
  (soft, jet) = (`{"at":0,"trigger":"soft","prescale":5}`, `{"at":0,"trigger":"jet","prescale":3}`)

  // Her save may be an old one, and the other tab may then still be running the page that wrote it.
  (is_hers_old, is_other_old) = each((false, false), (true, false), (true, true))
  tab = if is_hers_old {
    known = `{"bookmark":{"at":600},"changes":[` + soft + `]}`
    open_saved([("shifts", `{"last_night":1,"nights":[[1,` + known + `]]}`)])
  } else {
    open_at(1, [change_at("22:00", :soft, 5)], 600)
  }

  if is_other_old {
    missed = `{"bookmark":{"at":36000,"has_reached_dawn":true},"changes":[` + "{soft},{jet}" + `]}`
    tab.store(:local, "shifts", `{"nights":[[1,` + missed + `]]}`, is_heard: false)
  } else {
    tab.store(:local, "night-1/work", `{"changes":[` + "{soft},{jet}" + `]}`, is_heard: false)
    tab.store(:local, "night-1/dawn", `{"attempt":0}`, is_heard: false)
    tab.store(:local, "night-1/place", `{"at":36000}`, is_heard: false)
  }

  tab.click(control)
  tab.reload()
  expect tab.texts(css(".flag")).join(" ") == flags
  expect text_of(tab, "#clock") == clock and tab.count(css(".mark")) == 40
}
