import test_tabs
import ./cases { change_at, minute_of }
import ./screen { go_to_minute, open_with, text_of }

with test_tabs

test "the notice names just the triggers that are still left on" {
  tab = open_with(cases.forgetful + [change_at("00:30", :muon, 2), change_at("00:30", :soft, 10)])
  go_to_minute(tab, minute_of("01:23"))
  expect text_of(tab, "#notice p")
    == "Soft, Photon and Muon are left on: their prescales are still higher than before the mishap."
  tab.click("Soft: keep 1 in 5")
  expect text_of(tab, "#notice p").starts_with("Photon and Muon are left on")
  go_to_minute(tab, minute_of("01:30"))
  tab.click("Photon: keep 1 in 1")
  expect text_of(tab, "#notice p").starts_with("Muon is left on")
  tab.click("Muon: keep 1 in 1")
  expect text_of(tab, "#notice p").starts_with("Any prescale that you raised")
}
