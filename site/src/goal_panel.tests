import test_tabs { css, open_tab }
import ./cases { minute_of }
import ./model
import ./night { Night }
import ./plan { Change }
import ./screen { go_to_minute, open_with, style_number, text_of }

with test_tabs

test "each goal's figure and bar are the plain model's, even after a rewind" {
  tab = open_tab("/")
  tab.click("Soft: keep 1 in 5")
  go_to_minute(tab, 70)
  tab.click("Rewind 10 minutes")

  mine =
    model.standings(model.run(Night(1), [Change { at: 0, trigger: :soft, prescale: 5 }], 36_000))
  (dead, soft, kept) = (mine.dead_time.figure, mine.calibration.figure, mine.physics_kept.figure)
  expect style_number(tab, ".tint-dead .bar span") == (F64(dead) / 2.4).round_to(1)
  expect style_number(tab, ".tint-soft .bar span") == (F64(soft) / 105.0).round_to(1)
  expect kept > 880 and style_number(tab, ".tint-physics .bar span") == 100.0
  expect tab.texts(css("#goals .figure")) == [
    "{dead / 10}.{dead % 10} / 24 min",
    "{soft.with_commas()} / 10,500",
    "{kept / 10}.{kept % 10}% / 88.0%",
  ]
}

test "a goal gets its verdict as soon as that's certain" {
  tab = open_tab("/")
  tab.click("Soft: keep 1 in 1")
  expect tab.count(css(".verdict")) == 0
  go_to_minute(tab, 470)
  expect tab.texts(css(".verdict")) == ["missed", "met"]
}

test "prescaling everything away has no dead time, and misses the calibration" {
  tab = open_tab("/")
  for name in ["Soft", "Jet", "Photon", "Muon"] { tab.click("{name}: keep 1 in 50") }
  go_to_minute(tab, 479)
  expect tab.count(css(".verdict")) == 0
  tab.click("Run to the end of the shift")
  expect tab.texts(css(".verdict")) == ["met", "missed", "missed"]
}

test "the dead time goal is missed in the minute that passes 24 dead minutes" {
  tab = open_tab("/")
  entries = model.run(Night(1), [], 200 * 600)
  var minute = 0
  while entries[..minute * 600].count(it => it.waiting == 12) <= 24 * 600 { minute += 1 }
  go_to_minute(tab, minute - 1)
  expect tab.count(css(".verdict")) == 0
  go_to_minute(tab, minute)
  expect tab.texts(css(".verdict")) == ["missed"]
}

test "physics kept and its shares follow the playhead, with no verdict before 06:00" {
  (changes, time, shares, kept, verdicts) = each(
    (List<Change>(), "22:00", "100.0% 100.0% 100.0% 100.0%", "100.0%", 0),
    (List<Change>(), "06:00", "74.7% 75.4% 73.7% 75.8%", "74.9%", 1),
    (cases.forgetful, "01:23", "95.9% 62.7% 95.3% 96.2%", "87.5%", 0),
    (cases.late, "01:23", "95.9% 62.7% 95.3% 96.2%", "87.5%", 0),
  )
  tab = open_with(changes)
  expect tab.texts(css(".shares li"))
    == ["Jet 100.0%", "Photon 100.0%", "Muon 100.0%", "Missing energy 100.0%"]
  go_to_minute(tab, minute_of(time))
  expect tab.texts(css(".shares b")).join(" ") == shares
  expect text_of(tab, ".tint-physics .figure") == "{kept} / 88.0%"
  expect tab.count(css(".tint-physics .verdict")) == verdicts
}

test "physics kept is judged at 06:00, and a rewind takes the verdict away" {
  (changes, kept, verdict) = each(
    (List<Change>(), "74.9%", "missed"),
    (cases.forgetful, "80.5%", "missed"),
    (cases.prompt, "89.5%", "met"),
    (cases.late, "86.9%", "missed"),
  )
  tab = open_with(changes)
  tab.click("Run to the end of the shift")
  expect tab.texts(css(".tint-physics .verdict, .tint-physics .figure"))
    == [verdict, "{kept} / 88.0%"]
  go_to_minute(tab, 479)
  expect tab.count(css(".tint-physics .verdict")) == 0
}

test "a ruinous shift meets the other two goals, and misses the physics" {
  tab = open_with(cases.ruinous)
  tab.click("Run to the end of the shift")
  expect tab.texts(css(".verdict")) == ["met", "met", "missed"]
  expect text_of(tab, ".tint-physics .figure") == "1.9% / 88.0%"
  expect style_number(tab, ".tint-physics .bar span") == 2.2
}

test "a careful shift meets all three goals" {
  tab = open_with(cases.careful)
  tab.click("Run to the end of the shift")
  expect tab.texts(css(".verdict")) == ["met", "met", "met"]
  expect tab.texts(css("#goals .figure")) == ["19.8 / 24 min", "10,723 / 10,500", "89.8% / 88.0%"]
}
