import test_tabs { BrowserTab, becomes_true, css, open_tab, wait }
import ./cases { minute_of }
import ./model
import ./night { night_count }
import ./plan { Change }
import ./screen { go_to_minute, open_at, open_with, start_over, text_of }

test "on every night, the forecasts are the plain model's 06:00 with only the changes so far" {
  set_time_limit(2m)
  night = Night(each(1..=night_count))
  for (changes, now) in [
    (cases.ruinous, 0),
    (cases.careful, minute_of("01:23") * 600 - 1),
    (cases.careful, minute_of("01:23") * 600),
    (cases.careful, minute_of("03:02") * 600),
  ] {
    plan = Plan.restored(changes)
    var projection = Projection(Replay(night, plan), now)
    while not projection.is_done() {
      expect projection.forecasts_for(night, plan, now) is none
      projection.advance()
    }

    found = projection.forecasts_for(night, plan, now) else panic("there are no forecasts")
    modeled = model.goals_at_dawn(night, changes.filter(it => it.at <= now))
    for (goal, expected) in [
      (Goal.dead_time, modeled.dead_time),
      (Goal.calibration, modeled.calibration),
      (Goal.physics_kept, modeled.physics_kept),
    ] {
      expect found.figure(goal) == expected.figure and found.meets(goal) == expected.is_met
    }
  }
}

// The three forecasts, without the words that each begins with.
fn forecasts(tab: BrowserTab) -> Text {
  tab.texts(css(".forecast")).join(" | ").replace("Forecast for 06:00: ", "")
}

const untouched_forecasts = "110.5 min off course | 10,057 off course | 74.9% off course"
const forgetful_forecasts = "19.8 min on course | 5,013 off course | 80.5% off course"
const careful_forecasts = "19.8 min on course | 10,723 on course | 89.8% on course"

// She makes the changes of `cases.forgetful` by hand, and is left paused at 23:57.
fn open_forgetful() -> BrowserTab {
  tab = open_tab("/")
  tab.click("Soft: keep 1 in 5")
  go_to_minute(tab, minute_of("23:57"))
  tab.click("Photon: keep 1 in 20")
  tab
}

test "forecasts show from 22:00, give way to the verdicts at 06:00, and come back with a rewind"
    with test_tabs {
  tab = open_tab("/")
  expect text_of(tab, ".tint-dead .forecast") == "Forecast for 06:00: 110.5 min off course"
  expect forecasts(tab) == untouched_forecasts and tab.count(css(".verdict")) == 0
  for time in ["02:00", "05:59"] {
    go_to_minute(tab, minute_of(time))
    expect forecasts(tab) == untouched_forecasts and tab.texts(css(".verdict")) == ["missed"]
    expect tab.count(css(".mark, #debrief")) == 0
  }

  tab.click("Run to the end of the shift")
  expect forecasts(tab) == "" and tab.count(css(".verdict")) == 3
  tab.click("Rewind 10 minutes")
  expect forecasts(tab) == untouched_forecasts and tab.count(css(".mark, #debrief")) == 41
}

test "forecasts answer each prescale at once, and leave the figures so far and the secret alone"
    with test_tabs {
  tab = open_tab("/")
  tab.click("Soft: keep 1 in 5")
  expect forecasts(tab) == "83.2 min off course | 4,296 off course | 82.0% off course"
  tab.click("Soft: keep 1 in 1")
  for name in ["Jet", "Photon", "Muon", "Missing energy"] { tab.click("{name}: keep 1 in 50") }
  expect forecasts(tab) == "7.6 min on course | 25,587 on course | 1.9% off course"
  expect tab.texts(css(".on-course b")) == ["7.6 min", "25,587"]
  expect tab.texts(css("#goals .figure")) == ["0.0 / 24 min", "0 / 10,500", "100.0% / 88.0%"]
  tab.reload()
  expect tab.count(css(".verdict, .mark, #debrief")) == 0
  expect tab.texts(css("#lane-rare li")) == ["? recorded", "? skipped", "? lost"]
}

test "a goal that's already met keeps its forecast" with test_tabs {
  tab = open_with(cases.ruinous)
  go_to_minute(tab, minute_of("05:00"))
  expect tab.texts(css(".tint-soft .verdict, .tint-soft .course")) == ["met", "on course"]
}

test "forecasts hold still while she plays, at any speed, and after a reload" with test_tabs {
  set_time_limit(2m)
  (speed, from, time) = each(
    ("Real time", "01:22", 61s),
    ("1 min/s", "01:00", 24s),
    ("4 min/s", "23:57", 23s),
    ("15 min/s", "23:57", 7s),
  )
  tab = open_forgetful()
  tab.set_frame_rate(4)
  go_to_minute(tab, minute_of(from))
  always(
    () => forecasts(tab) == forgetful_forecasts,
    () => {
      tab.click(speed)
      tab.click("Play")
      wait(time)
    },
  )

  tab.reload()
  expect text_of(tab, "#clock") == "01:23:00" and forecasts(tab) == forgetful_forecasts
}

test "physics kept is on course at 88.0%, and off course at 87.9%" with test_tabs {
  tab = open_forgetful()
  go_to_minute(tab, minute_of("01:56"))
  tab.click("Photon: keep 1 in 1")
  expect forecasts(tab) == "28.4 min off course | 4,953 off course | 88.0% on course"
  tab.click("Take back the Photon change at 01:56:00")
  go_to_minute(tab, minute_of("01:57"))
  tab.click("Photon: keep 1 in 1")
  expect forecasts(tab).ends_with(" | 87.9% off course")
}

test "a careful shift tries prescales at 03:02, and ends just as her last one forecast"
    with test_tabs {
  tab = open_with(cases.careful[..7])
  go_to_minute(tab, minute_of("03:02"))
  for (prescale, expected) in [
    (50, "16.6 min on course | 4,390 off course | 90.3% on course"),
    (2, "18.1 min on course | 7,544 off course | 90.1% on course"),
    (1, careful_forecasts),
  ] {
    tab.click("Soft: keep 1 in {prescale}")
    expect forecasts(tab) == expected
    expect tab.texts(css("#goals .figure")) == ["10.7 / 24 min", "4,257 / 10,500", "88.1% / 88.0%"]
  }

  tab.click("Run to the end of the shift")
  expect tab.texts(css("#goals .figure")) == ["19.8 / 24 min", "10,723 / 10,500", "89.8% / 88.0%"]
}

test "forecasts follow Take back and Start over, from whichever tab" with test_tabs {
  tab = open_with(cases.careful)
  go_to_minute(tab, minute_of("03:02"))
  actor = if each(true, false) { tab } else { open_tab("/") }
  actor.click("Take back the Soft change at 03:02:00")
  expect forecasts(tab) == "16.6 min on course | 4,390 off course | 90.3% on course"
  start_over(actor)
  expect forecasts(tab) == untouched_forecasts
}

test "each night has its own forecasts" with test_tabs {
  tab = open_forgetful()
  tab.type("Night", "Night 2")
  expect forecasts(tab) == "111.0 min off course | 10,289 off course | 76.4% off course"
  tab.type("Night", "Night 1")
  expect forecasts(tab) == forgetful_forecasts
}

// The forecasts of `cases.careful`, from the time of each of its changes on.
const careful_stages: List<(Text, Text)> = [
  ("22:00", "64.5 min off course | 4,472 off course | 75.7% off course"),
  ("23:00", "77.5 min off course | 4,370 off course | 81.5% off course"),
  ("23:57", "15.1 min on course | 5,083 off course | 80.8% off course"),
  ("01:23", "30.5 min off course | 8,140 off course | 87.9% off course"),
  ("02:18", "16.6 min on course | 4,390 off course | 90.3% on course"),
  ("03:02", careful_forecasts),
]

fn careful_forecasts_at(minute: Int) -> Text {
  careful_stages.last_where(it => minute_of(it.0) <= minute)?.1 else panic("it's before 22:00")
}

test "after a jump, forecasts count only the changes up to and at the playhead, and say so"
    with test_tabs {
  tab = open_at(1, cases.careful, 0, is_revealed: each(false, true))
  for time in ["03:02", "03:01", "22:00", "23:57", "22:59", "23:00", "01:23", "05:59"] {
    go_to_minute(tab, minute_of(time))
    expect forecasts(tab) == careful_forecasts_at(minute_of(time))
    expect tab.is_visible("Forecasts hold these prescales")
  }
}

test "as playback passes each change the forecasts fill in, and are never stale, at any speed"
    with test_tabs {
  set_time_limit(5m)
  (speed, from, until, is_revealed) = each(
    ("Real time", minute_of("23:00") * 600 - 20, "23:00", true),
    ("1 min/s", minute_of("02:59") * 600, "03:03", false),
    ("4 min/s", minute_of("23:50") * 600, "00:00", true),
    ("15 min/s", 0, "03:10", false),
  )
  tab = open_at(1, cases.careful, from, is_revealed: is_revealed)
  tab.set_frame_rate(4)
  for control in ["Pause at alarms", speed, "Play"] { tab.click(control) }
  expect forecasts(tab) == careful_forecasts_at(from / 600)
  always(
    () => [careful_forecasts_at(minute_now(tab)), "… | … | …"].has(forecasts(tab)),
    () => {
      while minute_now(tab) < minute_of(until) {
        wait(250ms)
        expect becomes_true(100ms, () => forecasts(tab) == careful_forecasts_at(minute_now(tab)))
      }
    },
  )
}

test "with sixty changes, playback draws its frame before the forecasts are worked out"
    with test_tabs {
  changes =
    List.filled_by(60, i => Change { at: 600 + i * 600, trigger: :soft, prescale: 3 + i % 2 })
  tab = open_with(changes)
  for control in ["15 min/s", "Play"] { tab.click(control) }
  expect becomes_true(1s, () => minute_now(tab) == 1)
  expect forecasts(tab) == "… | … | …" and tab.count(css(".on-course")) == 0
  expect becomes_true(20ms, () => tab.count(css(".course")) == 3)
}

test "a revealed save that was left at 23:57 opens with that moment's forecasts" with test_tabs {
  tab = open_at(1, cases.careful, minute_of("23:57") * 600, is_revealed: true)
  expect text_of(tab, "#clock") == "23:57:00" and tab.count(css("#changes li")) == 8
  expect tab.is_visible(css("#debrief")) and tab.texts(css("#lane-rare li"))[0] == "36 recorded"
  expect forecasts(tab) == "15.1 min on course | 5,083 off course | 80.8% off course"
}

fn minute_now(tab: BrowserTab) -> Int { minute_of(text_of(tab, "#clock")[..5]) }

test "a change at 23:57 leaves the forecasts at 23:56 as they were" with test_tabs {
  soft_only = "83.2 min off course | 4,296 off course | 82.0% off course"
  tab = open_tab("/")
  tab.click("Soft: keep 1 in 5")
  go_to_minute(tab, minute_of("23:56"))
  expect forecasts(tab) == soft_only
  go_to_minute(tab, minute_of("23:57"))
  tab.click("Photon: keep 1 in 20")
  expect forecasts(tab) == forgetful_forecasts
  go_to_minute(tab, minute_of("23:56"))
  expect forecasts(tab) == soft_only
  tab.reload()
  expect forecasts(tab) == soft_only
  tab.click("Take back the Photon change at 23:57:00")
  expect forecasts(tab) == soft_only
}
