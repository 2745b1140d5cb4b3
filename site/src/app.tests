import test_tabs { css, open_tab, wait }
import ./screen { text_of }

with test_tabs

test "the keys play, pause, rewind and go forward" {
  tab = open_tab("/")
  for key in ["l", "l", "l", "j"] { tab.press(key) }
  expect text_of(tab, "#clock") == "22:20:00"
  tab.press("k")
  expect tab.is_visible("Pause")
  tab.press("k")
  expect tab.is_visible("Play")
}

test "the night waits while the guide is open" {
  tab = open_tab("/")
  tab.click("Play")
  if each(true, false) { tab.click("How it works") } else { tab.press("?") }
  stopped_at = text_of(tab, "#clock")
  tab.press("k")
  wait(2s)
  expect tab.is_visible("How the desk works") and text_of(tab, "#clock") == stopped_at
  tab.click("Back to the desk")
  expect not tab.is_visible("How the desk works")
}

test "the page fits a phone, a tablet and a laptop, before and after the reveal" {
  set_time_limit(2m)
  tab = open_tab("/")
  tab.resize(each(360, 740, 1200), 800)
  expect not tab.overflows_horizontally(css("html"))
  tab.click("Run to the end of the shift")
  expect not tab.overflows_horizontally(css("html"))
}

test "clicking about at random breaks nothing" {
  set_time_limit(2m)
  tab = open_tab("/")
  if each(false, true) { tab.click("Run to the end of the shift") }
  tab.run_random_steps(50)
}
