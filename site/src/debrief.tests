import test_tabs { css, open_tab, wait }
import ./cases { minute_of }
import ./clock { exact_time }
import ./model
import ./night { Night }
import ./plan { Change }
import ./screen { go_to_minute, set_page_size, style_number, text_of }

with test_tabs

test "the debrief compares her night with the untouched one" {
  set_time_limit(2m)
  tab = open_tab("/")
  tab.click("Soft: keep 1 in 3")
  tab.click("Photon: keep 1 in 2")
  expect tab.count(css("#debrief")) == 0
  tab.click("Run to the end of the shift")

  changes = [
    Change { at: 0, trigger: :soft, prescale: 3 },
    Change { at: 0, trigger: :photon, prescale: 2 },
  ]
  (mine, untouched) = (model.run(Night(1), changes, 288_000), model.run(Night(1), [], 288_000))
  fates = rare.of_night(Night(1))
    .map(event => (mine[event.at].fate else :rejected, untouched[event.at].fate else :rejected))
  saved = fates.count(it => it.0 == :recorded and it.1 == :lost)
  given_up = fates.count(it => it.0 != :recorded and it.1 == :recorded)
  expect saved != given_up
  expect text_of(tab, ".summary")
    == "Your choices saved {saved} rare events that would have been lost, and gave up {given_up} that would have been recorded."
  expect tab.texts(css(".parts span")) == [
    "{fates.count(it => it.0 == :recorded)} recorded",
    "{fates.count(it => it.0 == :skipped)} skipped",
    "{fates.count(it => it.0 == :lost)} lost",
    "{fates.count(it => it.1 == :recorded)} recorded",
    "{fates.count(it => it.1 == :lost)} lost",
  ]
  expect style_number(tab, ".parts .tint-skipped") == F64(fates.count(it => it.0 == :skipped))
  set_page_size(tab, "#events", 50)
  for i, reason in tab.texts(css(".reason")) {
    expect reason.starts_with("The buffer was full") == (fates[i].0 == :lost)
    expect (reason == "Your prescale kept only 1 in 2 Photon events.") == (fates[i].0 == :skipped)
  }

  expect tab.texts(css("td .fate")) == fates.map(it => "{it.0.label}")
  expect tab.texts(css("td .muted")) == fates.map(it => "{it.1.label}")
}

test "a row of the table jumps to its event, and brings the dashboard back into view" {
  set_time_limit(2m)
  tab = open_tab("/")
  tab.click("Run to the end of the shift")
  tab.click("Read the debrief")
  expect tab.bounding_box(css("#lane-beam")).y < 0.0
  expect tab.texts(css("td"))[..3] == ["22:03:35", "Fourfold Wisp", "Muon"]
  tab.click("Jump to 22:32:04")
  expect text_of(tab, "#notice h2") == "22:32:04 A Fourfold Wisp was lost"
  expect text_of(tab, "#clock") == "22:32:04" and tab.bounding_box(css("#lane-beam")).y > 0.0
}

test "the table says which ten of the forty it shows, and its pages have each of them once" {
  tab = open_tab("/")
  tab.click("Run to the end of the shift")
  times = rare.of_night(Night(1)).map(event => exact_time(event.at))
  for from in 0..40 by 10 {
    if from > 0 { tab.click("Next page") }
    expect tab.is_visible("{from + 1}–{from + 10} of 40")
    expect tab.texts(css("#events .row-link")) == times[from..from + 10]
  }

  expect tab.is_disabled("Next page")
}

test "a shift on the last night has the owner's goals, fates, lapses and worst change" {
  set_time_limit(2m)
  tab = open_tab("/")
  tab.type("Night", "Night 12")
  for (time, control) in [
    ("22:00", "Soft: keep 1 in 5"),
    ("00:02", "Muon: keep 1 in 10"),
    ("01:22", "Soft: keep 1 in 20"),
    ("03:04", "Jet: keep 1 in 20"),
    ("04:35", "Soft: keep 1 in 1"),
  ] {
    go_to_minute(tab, minute_of(time))
    tab.click(control)
  }

  tab.click("Run to the end of the shift")
  wait(1s)
  expect tab.texts(css("#goals .figure")) == ["13.4 / 24 min", "6,147 / 10,500", "76.1% / 88.0%"]
  expect tab.texts(css(".verdict")) == ["met", "missed", "missed"]
  expect tab.texts(css("#lane-rare li")) == ["31 recorded", "8 skipped", "1 lost"]
  expect tab.texts(css(".lapse")) == [
    "Muon until 06:00, skipping 6 rare events",
    "Soft until 04:35, skipping 0 rare events",
    "Jet until 06:00, skipping 0 rare events",
  ]
  expect text_of(tab, ".extremes .loss") == "Muon 1 in 10 at 00:02:00"
  expect tab.texts(css(".amount"))[4..8] == ["−10.0 loss", "−19.2 gain", "+163 gain", "−6 loss"]
}

test "a search narrows the table, and leaves the bars above it alone" {
  tab = open_tab("/")
  tab.click("Run to the end of the shift")
  tab.type("Search", "wisp")
  wait(1s)
  expect tab.is_visible("1–10 of 12")
  expect tab.texts(css("#events .row-link"))[..2] == ["22:03:35", "22:32:04"]
  expect tab.texts(css("td .fate"))[..2] == ["Recorded", "Lost"]
  expect tab.texts(css(".parts span")) == ["30 recorded", "10 lost", "30 recorded", "10 lost"]
}
