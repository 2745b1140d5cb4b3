import test_tabs { css, open_tab }
import ./screen { text_of }

with test_tabs

test "a lost event can be saved from a minute before, but its own moment is too late" {
  tab = open_tab("/")
  tab.click("Run to the end of the shift")
  tab.click("Fourfold Wisp at 22:32:04, lost")
  expect tab.is_visible("The buffer was full: 4 Soft, 3 Jet, 3 Muon, 1 Photon, 1 Missing energy.")
  totals = tab.texts(css("#ledger b"))
  tab.click("Jet: keep 1 in 50")
  expect text_of(tab, "#notice h2") == "22:32:04 A Fourfold Wisp was lost"
  expect tab.texts(css("#ledger b")) == totals

  tab.click("A minute before")
  expect text_of(tab, "#clock") == "22:31:04"
  tab.click("Jet: keep 1 in 50")
  tab.click("Soft: keep 1 in 50")
  expect text_of(tab, "#notice h2") == "22:32:04 A Fourfold Wisp was recorded"
}

test "a prescale that's set on an event's own tick is in time to skip it" {
  tab = open_tab("/")
  tab.click("Run to the end of the shift")
  tab.click("Phantom Recoil at 22:24:25, recorded")
  expect tab.is_visible("It passed the prescale and found 1 free slot.")
  tab.click("Missing energy: keep 1 in 50")
  expect tab.is_visible("Your prescale kept only 1 in 50 Missing energy events.")
}

test "an event's story gives way when it's closed, or playback goes on" {
  tab = open_tab("/")
  tab.click("Run to the end of the shift")
  tab.click("Fourfold Wisp at 22:32:04, lost")
  expect tab.count(css(".story")) == 1
  tab.click(each("Close this event", "Play", "Run to the end of the shift"))
  expect tab.count(css(".story")) == 0
}

test "an event's story lasts through a skip, but not through a visit to another night" {
  tab = open_tab("/")
  tab.click("Run to the end of the shift")
  tab.click("Fourfold Wisp at 22:32:04, lost")
  tab.press("l")
  expect text_of(tab, "#clock") == "22:42:04"
  expect text_of(tab, "#notice h2") == "22:32:04 A Fourfold Wisp was lost"
  for night in ["Night 2", "Night 1"] { tab.type("Night", night) }
  expect text_of(tab, "#clock") == "22:42:04"
  expect text_of(tab, "#notice h2") == "22:00 The desk is yours"
}
