// Two windows that save at the same instant. A browser has no lock on its storage, so neither sees
// the other's save until it has made its own. To stage that, each window here has a browser to
// itself, and the test carries the saves across.
import test_tabs { BrowserTab, css, open_tab, wait }
import ./screen { everything_saved, go_to_minute, start_over, text_of }

with test_tabs

// `agreed` is the storage as it was when both windows last saw the same.
data Windows { hers: BrowserTab, other: BrowserTab, agreed: Map<Text, Text> = Map() }

// She's paused on the first night at 22:00, with Soft at 10. The other window is at 22:30.
fn open_windows(other_night: Int) -> Windows {
  var windows = Windows { hers: open_tab("/"), other: open_tab("/", browser: "other") }
  windows.hers.click("Soft: keep 1 in 10")
  windows.exchange()
  windows.other.type("Night", "Night {other_night}")
  go_to_minute(windows.other, 30)
  windows.exchange()
  windows
}

// Each window hears what the other has saved. Where both wrote a key, hers landed first.
fn Windows.exchange(edit self) {
  var merged = everything_saved(@hers)
  for key, text in everything_saved(@other) {
    if @agreed.get(key) != text { merged[key] = text }
  }

  for tab in [@hers, @other] {
    known = everything_saved(tab)
    for key, text in merged {
      if known.get(key) != text { tab.store(:local, key, text) }
    }
  }

  @agreed = merged
}

fn changes(tab: BrowserTab) -> Text { tab.texts(css("#changes span")).join(", ") }

fn reload_on(tab: BrowserTab, night: Int) {
  tab.reload()
  tab.type("Night", "Night {night}")
}

test "a window that saves its place as it plays doesn't undo Soft 3 in another" {
  var windows = open_windows(each(2, 1))
  windows.other.set_frame_rate(4)
  windows.other.click("Play")
  windows.hers.click("Soft: keep 1 in 3")
  for _ in 0..3 {
    wait(1s)
    windows.exchange()
  }

  expect changes(windows.hers) == "Soft keeps 1 in 3"
  reload_on(windows.hers, 1)
  expect changes(windows.hers) == "Soft keeps 1 in 3"
}

// What she does to the first night, and the changes that it should leave.
table Deed   | leaves: Str {
  change     | "Soft keeps 1 in 3"
  take_back  | ""
  reveal     | "Soft keeps 1 in 10"
  start_over | ""
}

fn Deed.do_in(self, tab: BrowserTab) {
  match self {
    :change => tab.click("Soft: keep 1 in 3")
    :take_back => tab.click("Take back the Soft change at 22:00:00")
    :reveal => tab.click("Run to the end of the shift")
    :start_over => start_over(tab, confirms_by_key: true)
  }
}

type Watching = play | play_to_dawn | move | run_to_dawn | choose_night

fn Watching.do_in(self, tab: BrowserTab) {
  match self {
    :play | :play_to_dawn => {
      if self == :play_to_dawn { go_to_minute(tab, 479) }
      tab.set_frame_rate(4)
      tab.click("Play")
      wait(1100ms)
    }
    :move => tab.click("Rewind 10 minutes")
    :run_to_dawn => tab.click("Run to the end of the shift")
    :choose_night => tab.type("Night", "Night 3")
  }
}

test "whatever she does, nothing but work on that night in another window undoes it" {
  set_time_limit(2m)
  (deed, watching, other_night) = (each(Deed.all), each(Watching.all), each(1, 2))
  var windows = open_windows(other_night)
  if deed == :start_over { Deed.reveal.do_in(windows.hers) }
  windows.exchange()

  deed.do_in(windows.hers)
  watching.do_in(windows.other)
  windows.exchange()
  sees_dawn = other_night == 1 and watching is :play_to_dawn | :run_to_dawn
  is_revealed = deed == :reveal or (sees_dawn and deed != :start_over)
  shown = (changes(windows.hers), windows.hers.is_visible(css("#debrief")))
  expect shown == ("{deed.leaves}", is_revealed)
  wait(1s)
  windows.exchange()
  reload_on(windows.hers, 1)
  expect (changes(windows.hers), windows.hers.is_visible(css("#debrief"))) == shown
}

test "work on two nights at the same instant is all kept" {
  set_time_limit(2m)
  deed = each(Deed.all)
  var windows = open_windows(2)
  deed.do_in(windows.hers)
  windows.other.click("Jet: keep 1 in 5")
  Deed.reveal.do_in(windows.other)
  windows.exchange()
  reload_on(windows.hers, 1)
  expect changes(windows.hers) == deed.leaves
  expect windows.hers.is_visible(css("#debrief")) == (deed == :reveal)
  reload_on(windows.hers, 2)
  expect changes(windows.hers) == "Jet keeps 1 in 5" and windows.hers.is_visible(css("#debrief"))
}

test "a window that has been playing since before a Start over neither moves nor reveals the night" {
  (hers, other) = (open_tab("/"), open_tab("/"))
  other.set_frame_rate(4)
  go_to_minute(other, 470)
  other.click("Play")
  Deed.start_over.do_in(hers)
  wait(1100ms)
  hers.reload()
  expect other.is_visible("Pause") and text_of(hers, "#clock") == "22:00:00"
  wait(2s)
  expect text_of(other, "#clock") == "22:00:00" and not hers.is_visible(css("#debrief"))

  // Playback that she begins afterward is the fresh night's own.
  Watching.play_to_dawn.do_in(other)
  expect hers.is_visible(css("#debrief"))
}
