import test_tabs { BrowserTab, css, open_tab }
import ./screen { text_of }

with test_tabs

// Presses all four keys wherever the focus is, and leaves the night as it was.
fn expect_keys_work(tab: BrowserTab, now: Str, later: Str) {
  tab.press("l")
  expect text_of(tab, "#clock") == later
  tab.press("j")
  expect text_of(tab, "#clock") == now
  for label in ["Pause", "Play"] {
    tab.press("k")
    expect text_of(tab, "#play") == label
  }

  tab.press("?")
  expect tab.is_visible("How the desk works")
  tab.press("escape")
}

test "the keys work straight after she has picked a night" {
  tab = open_tab("/")
  tab.type("Night", "Night 2")
  expect tab.is_focused("Night")
  expect_keys_work(tab, "22:00:00", "22:10:00")
}

test "the arrow keys step through the nights" {
  tab = open_tab("/")
  tab.focus("Night")
  for _ in 0..2 { tab.press("down") }
  expect tab.value("Night") == "3" and tab.is_focused("Night")
}
