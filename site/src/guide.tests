import test_tabs { css, open_tab, wait }
import ./screen { text_of }

with test_tabs

test "the night waits while the guide is open" {
  tab = open_tab("/")
  tab.click("Play")
  if each(true, false) { tab.click("How it works") } else { tab.press("?") }
  stopped_at = text_of(tab, "#clock")
  tab.press("k")
  wait(2s)
  expect tab.is_visible("How the desk works") and text_of(tab, "#clock") == stopped_at
  tab.click("Back to the desk")
  expect not tab.is_visible("How the desk works")
}

test "the guide explains the third goal, the forecasts, the mark and the debrief" {
  tab = open_tab("/")
  tab.click("How it works")
  for phrase in [
    "88.0% of the physics",
    "at 06:00 if the prescales at the playhead were held until then",
    "It leaves out any of your changes that are still ahead",
    "10 minutes before the mishap began",
    "don't add up",
  ] {
    expect tab.has_text(css(".guide"), phrase)
  }
}
