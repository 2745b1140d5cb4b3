import test_tabs { BrowserTab, css, open_tab, wait }
import ./night { night_count }
import ./screen { go_to_minute, json_of, open_at, open_saved, start_over, text_of, trace_of }

with test_tabs

test "a reload brings back the night, the changes, the playhead and the reveal" {
  tab = open_tab("/")
  tab.type("Night", "Night 3")
  tab.click("Jet: keep 1 in 3")
  tab.click("Run to the end of the shift")
  go_to_minute(tab, 200)
  before = tab.screen()
  tab.reload()
  expect tab.screen() == before and tab.count(css(".mark")) == 40
}

test "a reload during playback comes back paused, near where it was" {
  tab = open_tab("/")
  tab.click("Play")
  wait(2500ms)
  tab.reload()
  expect "22:07" < text_of(tab, "#clock") < "22:11" and tab.is_visible("Play")
}

test "each night has its own changes and its own secrets" {
  tab = open_tab("/")
  first_night = trace_of(tab, "muon", "untouched")
  tab.click("Jet: keep 1 in 3")
  tab.click("Run to the end of the shift")
  go_to_minute(tab, 60)
  tab.click("Play")
  tab.type("Night", "Night 2")
  wait(1s)
  expect text_of(tab, "#clock") == "22:00:00" and tab.count(css(".mark, .flag")) == 0
  expect trace_of(tab, "muon", "untouched") != first_night
  tab.type("Night", "Night 1")
  expect text_of(tab, "#clock").starts_with("23:00") and tab.texts(css(".flag")) == ["1:3"]
  expect tab.count(css(".mark")) == 40
}

test "starting over asks first, and then erases the night for good" {
  tab = open_tab("/")
  tab.click("Jet: keep 1 in 3")
  tab.click("Run to the end of the shift")
  tab.click("Start over")
  tab.click("Cancel")
  expect tab.count(css(".mark, .flag")) == 41
  start_over(tab)
  expect text_of(tab, "#clock") == "22:00:00" and tab.count(css(".mark, .flag")) == 0
  tab.reload()
  expect text_of(tab, "#clock") == "22:00:00" and tab.count(css(".mark, .flag")) == 0
}

test "the shift goes on when the browser has no room to save it" {
  tab = open_tab("/")
  tab.set_storage_full(true)
  tab.click("Jet: keep 1 in 3")
  tab.click("Play")
  wait(1500ms)
  expect tab.texts(css(".flag")) == ["1:3"] and tab.is_visible("Pause")
}

test "with no room to save, a night is still revealed, kept while she visits another, and erased" {
  tab = open_tab("/")
  tab.set_storage_full(true)
  tab.click("Jet: keep 1 in 3")
  tab.click("Run to the end of the shift")
  tab.click("Rewind 10 minutes")
  for night in ["Night 2", "Night 1"] { tab.type("Night", night) }
  expect text_of(tab, "#clock") == "05:50:00" and tab.count(css(".mark, .flag")) == 41
  start_over(tab)
  expect text_of(tab, "#clock") == "22:00:00" and tab.count(css(".mark, .flag")) == 0
}

test "saved changes that are out of order, repeated or at either end of the night still load" {
  changes = [
    Change { at: 288_000, trigger: :muon, prescale: 50 },
    Change { at: 600, trigger: :jet, prescale: 3 },
    Change { at: 0, trigger: :jet, prescale: 2 },
    Change { at: 600, trigger: :jet, prescale: 7 },
  ]

  // The old save here has no bookmark, which it could leave out.
  old_text = "\{\"last_night\":12,\"nights\":[[12,\{\"changes\":{json_of(changes)}\}]]\}"
  tab = if each(true, false) { open_at(12, changes, 0) } else { open_saved([("shifts", old_text)]) }
  tab.click("Run to the end of the shift")
  expect tab.texts(css("#changes span"))
    == ["Jet keeps 1 in 2", "Jet keeps 1 in 7", "Muon keeps 1 in 50"]
  expect tab.count(css(".mark")) == 40
}

test "every night is saved to keys of its own" {
  set_time_limit(2m)
  tab = open_tab("/")
  for night in 1..=night_count {
    tab.type("Night", "Night {night}")
    go_to_minute(tab, night)
    expect text_of(tab, "#clock") == "22:{night.zero_pad(2)}:00"
    expect tab.stored(:local, "night-{night}/place") == "\{\"attempt\":0,\"at\":{night * 600}\}"
    tab.click("Jet: keep 1 in 3")
  }

  for night in 1..=night_count {
    tab.type("Night", "Night {night}")
    expect tab.texts(css("#changes .link")) == ["22:{night.zero_pad(2)}:00"]
  }
}

test "what there was no room for is saved by her next move, once there is" {
  tab = open_tab("/")
  tab.set_storage_full(true)
  tab.click("Jet: keep 1 in 3")
  tab.click("Run to the end of the shift")
  tab.set_storage_full(false)
  tab.click("Rewind 10 minutes")
  tab.reload()
  expect text_of(tab, "#clock") == "05:50:00" and tab.count(css(".mark, .flag")) == 41
}

test "damage to one night's changes loses only those, and Start over still hides its rare events" {
  tab = open_tab("/")
  tab.click("Jet: keep 1 in 3")
  tab.type("Night", "Night 2")
  start_over(tab)
  tab.click("Run to the end of the shift")
  tab.store(:local, "night-2/work", "nonsense")
  tab.reload()
  start_over(tab)
  expect text_of(tab, "#clock") == "22:00:00" and tab.count(css(".mark")) == 0
  expect tab.stored(:local, "night-2/work.unread") == "nonsense"
  tab.type("Night", "Night 1")
  expect tab.texts(css(".flag")) == ["1:3"]
}

// Night 7 in its third attempt, with Soft changed at 22:00 and Jet a tick after midnight.
fn open_third_attempt(revealed: Str, place: Str) -> BrowserTab {
  open_saved([
    ("last-night", "7"),
    (
      "night-7/work",
      `{"attempt":2,"changes":[{"at":0,"trigger":"soft","prescale":5},{"at":72001,"trigger":"jet","prescale":3}]}`,
    ),
    ("night-7/dawn", revealed),
    ("night-7/place", place),
  ])
}

test "a save opens on the very tick where it was left" {
  (at, ahead, forecasts) =
    each((72_000, 1, "94.2 min 4,296 81.0%"), (72_001, 0, "79.7 min 4,439 76.2%"))
  tab = open_third_attempt(`{"attempt":2}`, "\{\"attempt\":2,\"at\":{at}\}")
  expect tab.value("Night") == "7" and text_of(tab, "#clock") == "00:00:00"
  expect tab.texts(css("#lane-rare li")) == ["34 recorded", "2 skipped", "4 lost"]
  expect tab.texts(css("#changes small")) == List.filled(ahead, "still ahead")
  expect tab.texts(css(".forecast b")).join(" ") == forecasts
}

test "a reveal or a place that's damaged, or is from another attempt, counts as never saved" {
  (revealed, place, clock, marks) = each(
    (`{"attempt":1}`, `{"attempt":1,"at":72000}`, "22:00:00", 0),
    (`{"attempt":2}`, "nonsense", "22:00:00", 40),
    ("nonsense", `{"attempt":2,"at":72000}`, "00:00:00", 0),
  )
  tab = open_third_attempt(revealed, place)
  expect text_of(tab, "#clock") == clock and tab.count(css(".mark")) == marks
  expect tab.texts(css("#changes span")) == ["Soft keeps 1 in 5", "Jet keeps 1 in 3"]
}

// README.md lists this as a limit.
test "with the reveal damaged at 06:00, the banner counts nothing until she gets there again" {
  tab = open_third_attempt("nonsense", `{"attempt":2,"at":288000}`)
  expect text_of(tab, "#notice h2") == "06:00 You recorded 0 of 0 rare events"
  tab.click("Rewind 10 minutes")
  tab.click("Run to the end of the shift")
  expect text_of(tab, "#notice h2") == "06:00 You recorded 34 of 40 rare events"
}
