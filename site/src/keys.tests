import test_tabs { BrowserTab, css, open_tab, wait }
import ./cases { minute_of }
import ./screen { go_to_minute, open_at, text_of }

with test_tabs

// Presses all four keys wherever the focus is, and leaves the night as it was.
fn expect_keys_work(tab: BrowserTab, now: Str, later: Str) {
  tab.press("l")
  expect text_of(tab, "#clock") == later
  tab.press("j")
  expect text_of(tab, "#clock") == now
  for label in ["Pause", "Play"] {
    tab.press("k")
    expect text_of(tab, "#play") == label
  }

  tab.press("?")
  expect tab.is_visible("How the desk works")
  tab.press("escape")
}

test "the keys play, pause, rewind and go forward" {
  tab = open_tab("/")
  for key in ["l", "l", "l", "j"] { tab.press(key) }
  expect text_of(tab, "#clock") == "22:20:00"
  tab.press("k")
  expect tab.is_visible("Pause")
  tab.press("k")
  expect tab.is_visible("Play")
}

test "the keys work straight after she has picked a night" {
  tab = open_tab("/")
  tab.type("Night", "Night 2")
  expect tab.is_focused("Night")
  expect_keys_work(tab, "22:00:00", "22:10:00")
}

test "the arrow keys step through the nights" {
  tab = open_tab("/")
  tab.focus("Night")
  for _ in 0..2 { tab.press("down") }
  expect tab.value("Night") == "3" and tab.is_focused("Night")
}

test "the keys work on everything that Tab reaches, but for the search, where they type" {
  set_time_limit(5m)
  tab = open_at(1, cases.careful, 600, is_revealed: true)

  // On a phone, a table has another menu for its order.
  tab.resize(390, 844)
  var menus = 0, searches = 0
  while not tab.is_focused("Take back the Soft change at 03:02:00") {
    tab.press("tab")
    if tab.count(css("[type=search]:focus")) == 1 {
      searches += 1
      for key in ["l", "j", "k", "?"] { tab.press(key) }
      expect tab.value("Search") == "ljk?" and text_of(tab, "#clock") == "22:01:00"
      tab.type("Search", "")
    } else if tab.count(css(":is(select, input):focus")) == 1 {
      menus += tab.count(css("select:focus"))
      expect_keys_work(tab, "22:01:00", "22:11:00")
    } else {
      tab.press("l")
      expect text_of(tab, "#clock") == "22:11:00"
      tab.press("j")
    }
  }

  expect menus == 3 and searches == 1
}

test "L stops at 06:00 and reveals the night, where K does nothing and J goes back" {
  tab = open_tab("/")
  go_to_minute(tab, minute_of("05:55"))
  tab.press("l")
  expect text_of(tab, "#notice h2") == "06:00 You recorded 30 of 40 rare events"
  tab.press("k")
  wait(1s)
  expect text_of(tab, "#clock") == "06:00:00" and text_of(tab, "#play") == "Play"
  tab.press("j")
  expect text_of(tab, "#clock") == "05:50:00" and tab.count(css(".mark")) == 40
}
