import test_tabs { BrowserTab, css, open_tab }
import ./cases { change_at, minute_of }
import ./model
import ./night { Night }
import ./plan { Change }
import ./rare
import ./screen { go_to_minute, open_with, text_of }
import ./tally { Fate }

with test_tabs

fn column(tab: BrowserTab, number: Int) -> List<Text> {
  tab.texts(css("#mishaps td:nth-child({number})"))
}

test "the mishaps are hidden until the reveal, and an untouched night leaves nothing on" {
  tab = open_tab("/")
  go_to_minute(tab, 479)
  expect tab.count(css("#mishaps")) == 0
  tab.click("Run to the end of the shift")
  expect column(tab, 1) == ["Noisy channel (Photon)", "Lost link", "Beam halo (Muon)"]
  expect column(tab, 2) == ["23:56 to 01:23", "02:17 to 03:02", "03:59 to 04:21"]
  expect column(tab, 3) == ["57.7 min", "22.2 min", "7.4 min"] and column(tab, 4) == column(tab, 3)
  expect column(tab, 5) == ["Nothing", "Nothing", "Nothing"]
}

test "her dead time in each mishap is beside the untouched night's" {
  tab = open_with(cases.careful)
  tab.click("Run to the end of the shift")
  expect column(tab, 3) == ["0.5 min", "9.8 min", "9.0 min"]
  expect column(tab, 4) == ["57.7 min", "22.2 min", "7.4 min"]
  expect column(tab, 5) == ["Nothing", "Nothing", "Nothing"]
}

test "what was left on follows her changes, wherever the playhead is" {
  tab = open_with(cases.forgetful)
  tab.click("Run to the end of the shift")
  expect column(tab, 3)[0] == "0.5 min"
  expect column(tab, 5) == ["Photon until 06:00, skipping 2 rare events", "Nothing", "Nothing"]
  for (time, prescale) in [("03:00", 1), ("01:23", 10)] {
    go_to_minute(tab, minute_of(time))
    tab.click("Photon: keep 1 in {prescale}")
  }

  expect column(tab, 5) == ["Photon until 03:00, skipping 1 rare event", "Nothing", "Nothing"]
  tab.click("Photon: keep 1 in 1")
  expect column(tab, 5) == ["Nothing", "Nothing", "Nothing"]
}

test "a stretch counts only its own trigger's skipped events, up to its very last tick" {
  set_time_limit(2m)
  glimmer = rare.of_night(Night(1)).first_where(it => it.species == :glimmer and it.at > 121_800)
    else panic("there's no Glimmer Pair after the all-clear")
  (ticks_late, skipped) = each((0, "0 rare events"), (1, "1 rare event"))
  changes = [
    change_at("00:00", :soft, 3),
    change_at("00:00", :photon, 50),
    change_at("00:00", :muon, 2),
    Change { at: glimmer.at + ticks_late, trigger: :photon, prescale: 1 },
  ]
  entries = model.run(Night(1), changes, 288_000)
  wisps = rare.of_night(Night(1))
    .count(it => it.species == :wisp and it.at >= 121_800 and entries[it.at].fate == Fate.skipped)
  tab = open_with(changes)
  tab.click("Run to the end of the shift")
  expect tab.texts(css(".lapse")) == [
    "Soft until 06:00, skipping 0 rare events",
    "Photon until {exact_time(glimmer.at + ticks_late)}, skipping {skipped}",
    "Muon until 06:00, skipping {wisps} rare events",
  ]
}

test "a click on a mishap jumps to its start, and brings the desk back into view" {
  set_time_limit(2m)
  tab = open_tab("/")
  tab.click("Run to the end of the shift")
  tab.click("Jump to 22:32:04")
  tab.click("Lost link")
  expect text_of(tab, "#clock") == "02:17:00" and tab.count(css(".story")) == 0
  expect tab.bounding_box(css("#lane-beam")).y > 0.0
}
