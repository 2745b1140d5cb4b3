// Two windows that save at the same instant. A browser has no lock on its storage, so neither sees
// the other's save until it has made its own. To stage that, each window here has a browser to
// itself, and the test carries the saves across.
import test_tabs { BrowserTab, css, open_tab, wait }
import ./screen { everything_saved, go_to_minute }

with test_tabs

// `agreed` is the storage as it was when both windows last saw the same.
data Windows { hers: BrowserTab, other: BrowserTab, agreed: Map<Text, Text> = Map() }

// She's paused on the first night at 22:00, with Soft at 10. The other window is at 22:30.
fn open_windows(other_night: Int) -> Windows {
  var windows = Windows { hers: open_tab("/"), other: open_tab("/", browser: "other") }
  windows.hers.click("Soft: keep 1 in 10")
  windows.exchange()
  windows.other.type("Night", "Night {other_night}")
  go_to_minute(windows.other, 30)
  windows.exchange()
  windows
}

// Each window hears what the other has saved. Where both wrote a key, hers landed first.
fn Windows.exchange(edit self) {
  var merged = everything_saved(@hers)
  for key, text in everything_saved(@other) {
    if @agreed.get(key) != text { merged[key] = text }
  }

  for tab in [@hers, @other] {
    known = everything_saved(tab)
    for key, text in merged {
      if known.get(key) != text { tab.store(:local, key, text) }
    }
  }

  @agreed = merged
}

fn changes(tab: BrowserTab) -> Text { tab.texts(css("#changes span")).join(", ") }

fn reload_on(tab: BrowserTab, night: Int) {
  tab.reload()
  tab.type("Night", "Night {night}")
}

test "a window that saves its place as it plays doesn't undo Soft 3 in another" {
  var windows = open_windows(each(2, 1))
  windows.other.set_frame_rate(4)
  windows.other.click("Play")
  windows.hers.click("Soft: keep 1 in 3")
  for _ in 0..3 {
    wait(1s)
    windows.exchange()
  }

  expect changes(windows.hers) == "Soft keeps 1 in 3"
  reload_on(windows.hers, 1)
  expect changes(windows.hers) == "Soft keeps 1 in 3"
}
