// However many tabs are open, the browser keeps what she did, in the order that she did it. The
// single cases come first, then drawn sessions, and then windows that save at the same instant.
import random { Rng }
import test_tabs { BrowserTab, css, open_tab, wait }
import ./cases { change_at }
import ./clock { exact_time }
import ./screen { everything_saved, go_to_minute, open_at, open_saved, start_over, text_of }
import ./triggers { Trigger }

with test_tabs

test "two tabs on one night keep each other's changes" {
  (first, second) = (open_tab("/"), open_tab("/"))
  first.click("Play")
  first.click("Jet: keep 1 in 3")
  second.click("Muon: keep 1 in 2")
  second.click("Soft: keep 1 in 5")
  wait(1500ms)
  first.click("Take back the Soft change at 22:00:00")
  expect first.texts(css(".flag")) == ["1:3", "1:2"]
    and second.texts(css(".flag")) == ["1:3", "1:2"]
  expect text_of(second, "#clock") == "22:00:00"
}

test "a tab that was left playing doesn't undo a shift that's finished in another" {
  forgotten = open_tab("/")
  forgotten.click("Play")
  forgotten.hide()
  wait(2s)
  tab = open_tab("/")
  tab.click("Run to the end of the shift")
  wait(2s)
  tab.reload()
  expect text_of(tab, "#clock") == "06:00:00" and tab.count(css(".mark")) == 40
}

test "a second tab doesn't bring back the rare events of a night that was started over" {
  first = open_tab("/")
  first.click("Run to the end of the shift")
  second = open_tab("/")
  start_over(first)
  second.click("How it works")
  first.reload()
  expect text_of(first, "#clock") == "22:00:00" and first.count(css(".mark")) == 0
}

test "a tab that slept through another's change doesn't erase it" {
  tab = open_tab("/")
  work = `{"changes":[{"at":0,"trigger":"jet","prescale":3}]}`
  (key, text) = each(("night-1/work", "{work}"), ("shifts", "\{\"nights\":[[1,{work}]]\}"))
  tab.store(:local, key, text, is_heard: false)
  tab.click("Muon: keep 1 in 2")
  expect tab.texts(css(".flag")) == ["1:3", "1:2"]
  tab.reload()
  expect tab.texts(css(".flag")) == ["1:3", "1:2"]
}

test "whatever she does first in a tab that slept, it keeps the change and the reveal that it missed" {
  (control, flags, clock) = each(
    ("Muon: keep 1 in 2", "1:5 1:3 1:2", "23:00:00"),
    ("Muon: keep 1 in 1", "1:5 1:3", "23:00:00"),
    ("Take back the Soft change at 22:00:00", "1:3", "23:00:00"),
    ("How it works", "1:5 1:3", "23:00:00"),
    ("Start over", "1:5 1:3", "23:00:00"),
    ("Back to 22:00", "1:5 1:3", "22:00:00"),
  )
  (soft, jet) = (`{"at":0,"trigger":"soft","prescale":5}`, `{"at":0,"trigger":"jet","prescale":3}`)

  // Her save may be an old one, and the other tab may then still be running the page that wrote it.
  (is_hers_old, is_other_old) = each((false, false), (true, false), (true, true))
  tab = if is_hers_old {
    known = `{"bookmark":{"at":600},"changes":[` + soft + `]}`
    open_saved([("shifts", `{"last_night":1,"nights":[[1,` + known + `]]}`)])
  } else {
    open_at(1, [change_at("22:00", :soft, 5)], 600)
  }

  if is_other_old {
    missed = `{"bookmark":{"at":36000,"has_reached_dawn":true},"changes":[` + "{soft},{jet}" + `]}`
    tab.store(:local, "shifts", `{"nights":[[1,` + missed + `]]}`, is_heard: false)
  } else {
    tab.store(:local, "night-1/work", `{"changes":[` + "{soft},{jet}" + `]}`, is_heard: false)
    tab.store(:local, "night-1/dawn", `{"attempt":0}`, is_heard: false)
    tab.store(:local, "night-1/place", `{"at":36000}`, is_heard: false)
  }

  tab.click(control)
  tab.reload()
  expect tab.texts(css(".flag")).join(" ") == flags
  expect text_of(tab, "#clock") == clock and tab.count(css(".mark")) == 40
}

type Step =
  | move
  | finish
  | set
  | take_back
  | read_guide
  | leave_playing
  | switch_night
  | start_over
  | reload

// What should be kept of a night. Every change here is to 1 in 3, and is a minute and a trigger.
data Kept { changes: List<(Int, Trigger)> = [], minute: Int = 0, is_revealed: Bool = false }

// A night is 0 or 1 here, for the first two.
data Desk { tab: BrowserTab, night: Int = 0, minute: Int = 0, is_hidden: Bool = false }
data Browser { nights: List<Kept> = [Kept {}, Kept {}], last_night: Int = 0 }

fn Browser.note_move(edit self, edit desk: Desk, minute: Int) {
  desk.minute = minute
  @last_night = desk.night
  @nights[desk.night].minute = minute
  if minute == 480 { @nights[desk.night].is_revealed = true }
}

fn Browser.note_opening(edit self, edit desk: Desk, night: Int) {
  desk.night = night
  desk.minute = @nights[night].minute
  @last_night = night
}

fn Browser.take_step(edit self, edit desk: Desk, step: Step, edit rng: Rng) {
  (tab, night, now) = (desk.tab, desk.night, desk.minute)
  if desk.is_hidden {
    tab.show()
    tab.click("Pause")
    desk.is_hidden = false
    @note_move(edit desk, now)
  }

  match step {
    :move | :finish => {
      minute = if step == :finish { 480 } else { rng.below(90) }
      if minute == now { return }
      go_to_minute(tab, minute)
      @note_move(edit desk, minute)
    }
    :set => {
      trigger = Trigger.all[rng.below(5)]
      if now == 480 or @nights[night].changes.any(it => it.1 == trigger) { return }
      tab.click("{trigger.label}: keep 1 in 3")
      @nights[night].changes.push((now, trigger))
    }
    :take_back => {
      (minute, trigger) = @nights[night].changes.pop() else return
      tab.click("Take back the {trigger.label} change at {exact_time(minute * 600)}")
    }
    :read_guide => {
      tab.click("How it works")
      tab.click("Back to the desk")
    }
    :leave_playing => {
      if now == 480 { return }
      tab.click("Real time")
      tab.click("Play")
      tab.hide()
      desk.is_hidden = true
    }
    :switch_night => {
      tab.type("Night", "Night {2 - night}")
      @note_opening(edit desk, 1 - night)
    }
    :start_over => {
      start_over(tab)
      @nights[night] = Kept {}
      @note_move(edit desk, 0)
    }
    :reload => {
      tab.reload()
      @note_opening(edit desk, @last_night)
    }
  }
}

fn Browser.expect_shown(self, desk: Desk) {
  kept = @nights[desk.night]
  expect desk.tab.value("Night") == "{desk.night + 1}"
  expect text_of(desk.tab, "#clock") == exact_time(desk.minute * 600)
  expect desk.tab.count(css(".mark")) == (if kept.is_revealed { 40 } else { 0 })
  expect desk.tab.texts(css("#changes b"))
    == kept.changes.sorted_by(it => it.0).map(it => "{it.1.label}")
}

// Opening a tab takes most of the time, so this draws a few long sessions and not many short ones.
test "two tabs that are used in any order lose nothing, and bring back nothing that was erased" {
  set_time_limit(5m)
  var rng = random.new(each(0..6)), browser = Browser {}
  var desks = [Desk { tab: open_tab("/") }, Desk { tab: open_tab("/") }]
  for _ in 0..80 {
    (which, step) = (rng.below(2), Step.all[rng.below(Step.all.size)])
    browser.take_step(edit desks[which], step, edit rng)
    wait(2s)
    for edit desk in desks {
      // A tab keeps its own playhead, unless that's at the dawn of a night that was started over.
      kept = browser.nights[desk.night]
      if desk.minute == 480 and not kept.is_revealed { desk.minute = kept.minute }
      browser.expect_shown(desk)
    }
  }
}

// Two windows that save at the same instant. A browser has no lock on its storage, so neither sees
// the other's save until it has made its own. To stage that, each window here has a browser to
// itself, and the test carries the saves across.
//
// `agreed` is the storage as it was when both windows last saw the same.
data Windows { hers: BrowserTab, other: BrowserTab, agreed: Map<Text, Text> = Map() }

// She's paused on the first night at 22:00, with Soft at 10. The other window is at 22:30.
fn open_windows(other_night: Int) -> Windows {
  var windows = Windows { hers: open_tab("/"), other: open_tab("/", browser: "other") }
  windows.hers.click("Soft: keep 1 in 10")
  windows.exchange()
  windows.other.type("Night", "Night {other_night}")
  go_to_minute(windows.other, 30)
  windows.exchange()
  windows
}

// Each window hears what the other has saved. Where both wrote a key, hers landed first.
fn Windows.exchange(edit self) {
  var merged = everything_saved(@hers)
  for key, text in everything_saved(@other) {
    if @agreed.get(key) != text { merged[key] = text }
  }

  for tab in [@hers, @other] {
    known = everything_saved(tab)
    for key, text in merged {
      if known.get(key) != text { tab.store(:local, key, text) }
    }
  }

  @agreed = merged
}

fn changes(tab: BrowserTab) -> Text { tab.texts(css("#changes span")).join(", ") }

fn reload_on(tab: BrowserTab, night: Int) {
  tab.reload()
  tab.type("Night", "Night {night}")
}

test "a window that saves its place as it plays doesn't undo Soft 3 in another" {
  var windows = open_windows(each(2, 1))
  windows.other.set_frame_rate(4)
  windows.other.click("Play")
  windows.hers.click("Soft: keep 1 in 3")
  for _ in 0..3 {
    wait(1s)
    windows.exchange()
  }

  expect changes(windows.hers) == "Soft keeps 1 in 3"
  reload_on(windows.hers, 1)
  expect changes(windows.hers) == "Soft keeps 1 in 3"
}

// What she does to the first night, and the changes that it should leave.
table Deed   | leaves: Str {
  change     | "Soft keeps 1 in 3"
  take_back  | ""
  reveal     | "Soft keeps 1 in 10"
  start_over | ""
}

fn Deed.do_in(self, tab: BrowserTab) {
  match self {
    :change => tab.click("Soft: keep 1 in 3")
    :take_back => tab.click("Take back the Soft change at 22:00:00")
    :reveal => tab.click("Run to the end of the shift")
    :start_over => start_over(tab, confirms_by_key: true)
  }
}

type Watching = play | play_to_dawn | move | run_to_dawn | choose_night

fn Watching.do_in(self, tab: BrowserTab) {
  match self {
    :play | :play_to_dawn => {
      if self == :play_to_dawn { go_to_minute(tab, 479) }
      tab.set_frame_rate(4)
      tab.click("Play")
      wait(1100ms)
    }
    :move => tab.click("Rewind 10 minutes")
    :run_to_dawn => tab.click("Run to the end of the shift")
    :choose_night => tab.type("Night", "Night 3")
  }
}

test "whatever she does, nothing but work on that night in another window undoes it" {
  set_time_limit(2m)
  (deed, watching, other_night) = (each(Deed.all), each(Watching.all), each(1, 2))
  var windows = open_windows(other_night)
  if deed == :start_over { Deed.reveal.do_in(windows.hers) }
  windows.exchange()

  deed.do_in(windows.hers)
  watching.do_in(windows.other)
  windows.exchange()
  sees_dawn = other_night == 1 and watching is :play_to_dawn | :run_to_dawn
  is_revealed = deed == :reveal or (sees_dawn and deed != :start_over)
  shown = (changes(windows.hers), windows.hers.is_visible(css("#debrief")))
  expect shown == ("{deed.leaves}", is_revealed)
  wait(1s)
  windows.exchange()
  reload_on(windows.hers, 1)
  expect (changes(windows.hers), windows.hers.is_visible(css("#debrief"))) == shown
}

test "work on two nights at the same instant is all kept" {
  set_time_limit(2m)
  deed = each(Deed.all)
  var windows = open_windows(2)
  deed.do_in(windows.hers)
  windows.other.click("Jet: keep 1 in 5")
  Deed.reveal.do_in(windows.other)
  windows.exchange()
  reload_on(windows.hers, 1)
  expect changes(windows.hers) == deed.leaves
  expect windows.hers.is_visible(css("#debrief")) == (deed == :reveal)
  reload_on(windows.hers, 2)
  expect changes(windows.hers) == "Jet keeps 1 in 5" and windows.hers.is_visible(css("#debrief"))
}

test "a window that has been playing since before a Start over neither moves nor reveals the night" {
  (hers, other) = (open_tab("/"), open_tab("/"))
  other.set_frame_rate(4)
  go_to_minute(other, 470)
  other.click("Play")
  Deed.start_over.do_in(hers)
  wait(1100ms)
  hers.reload()
  expect other.is_visible("Pause") and text_of(hers, "#clock") == "22:00:00"
  wait(2s)
  expect text_of(other, "#clock") == "22:00:00" and not hers.is_visible(css("#debrief"))

  // Playback that she begins afterward is the fresh night's own.
  Watching.play_to_dawn.do_in(other)
  expect hers.is_visible(css("#debrief"))
}
