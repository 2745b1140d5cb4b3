import test_tabs { BrowserTab, css, open_tab, wait }
import ./cases { minute_of }
import ./plan { Change }
import ./screen { go_to_minute, open_with, start_over, text_of }

with test_tabs

test "the clock runs only while playing, and at the speed that's chosen" {
  (label, expected) = each(
    ("Real time", "22:00:02"),
    ("1 min/s", "22:02:00"),
    ("4 min/s", "22:08:00"),
    ("15 min/s", "22:30:00"),
  )
  tab = open_tab("/")
  tab.set_frame_rate(4)
  tab.click(label)
  wait(1s)
  expect text_of(tab, "#clock") == "22:00:00"

  tab.click("Play")
  wait(2s)
  tab.click("Pause")
  wait(1s)
  expect text_of(tab, "#clock") == expected
}

test "real time moves on even when a frame is shorter than a tick" {
  tab = open_tab("/")
  tab.click("Real time")
  tab.click("Play")
  wait(1500ms)
  expect text_of(tab, "#clock") == "22:00:01"
}

test "rewinding pauses, and goes no further back than the start" {
  tab = open_tab("/")
  tab.click("Play")
  wait(1s)
  tab.click("Rewind 10 minutes")
  wait(1s)
  expect text_of(tab, "#clock") == "22:00:00" and tab.is_disabled("Rewind 10 minutes")
}

test "playback stops at the end of the shift, and can start again after a rewind" {
  tab = open_tab("/")
  go_to_minute(tab, 478)
  tab.click("Play")
  wait(1s)
  expect text_of(tab, "#clock") == "06:00:00" and tab.is_disabled("Play")
  tab.click("Back to 22:00")
  tab.click("Play")
  wait(400ms)
  expect text_of(tab, "#clock").starts_with("22:01")
}

test "playback pauses on the very tick of an alarm at any speed, and Play goes on from it" {
  tab = open_tab("/")
  tab.set_frame_rate(7)
  tab.click(each("1 min/s", "15 min/s"))
  go_to_minute(tab, 115)
  expect text_of(tab, "#notice h2") == "23:27 The beam is down to 75%"
  tab.click("Play")
  wait(5s)
  expect text_of(tab, "#clock") == "23:57:00"
  expect text_of(tab, "#notice .alarm h2") == "23:57 A noisy channel is firing the Photon trigger"
  tab.click("Play")
  wait(1s)
  expect tab.is_visible("Pause") and text_of(tab, "#clock") != "23:57:00"
}

test "with the switch off, playback runs through an alarm" {
  tab = open_tab("/")
  tab.click("Pause at alarms")
  go_to_minute(tab, 115)
  tab.click("Play")
  wait(1s)
  expect tab.is_visible("Pause") and tab.count(css("#notice .alarm")) == 1
}

test "playback stops on the very tick of an all-clear that leaves a trigger on, at any speed" {
  (label, time) = each(("Real time", 65s), ("1 min/s", 3s), ("4 min/s", 3s), ("15 min/s", 3s))
  tab = open_with(cases.forgetful)
  tab.set_frame_rate(7)
  tab.click(label)
  go_to_minute(tab, minute_of("01:22"))
  tab.click("Play")
  wait(time)
  expect tab.attribute(css("#clock"), "data-tick") == "121800"
  expect tab.texts(css("#notice h2, #notice p")) == [
    "01:23 The noisy channel is masked",
    "Photon is left on: its prescale is still higher than before the mishap.",
  ]
  tab.click("Play")
  wait(2s)
  expect tab.is_visible("Pause") and text_of(tab, "#clock") > "01:23:00"
}

test "playback runs through an all-clear that leaves nothing on, or any with the switch off" {
  (changes, from, is_switched_off) = each(
    (List<Change>(), "01:22", false),
    (List<Change>(), "03:01", false),
    (List<Change>(), "04:20", false),
    (cases.prompt, "01:22", false),
    (cases.forgetful, "03:01", false),
    (cases.forgetful, "01:22", true),
  )
  tab = open_with(changes)
  tab.set_frame_rate(4)
  if is_switched_off { tab.click("Pause at alarms") }
  go_to_minute(tab, minute_of(from))
  tab.click("Play")
  wait(1s)
  expect tab.is_visible("Pause") and tab.value("Time of night") == "{minute_of(from) + 4}"
}

test "the night doesn't run on while its tab is hidden" {
  tab = open_tab("/")
  tab.click("Play")
  tab.hide()
  wait(20s)
  tab.show()
  wait(100ms)

  // The first frame back counts for a quarter of a second at most, which is a minute of the night.
  expect "22:00:00" < text_of(tab, "#clock") < "22:01:30"
}

fn choices(tab: BrowserTab) -> (Text, Bool) {
  (text_of(tab, ".transport [aria-pressed=true]"), tab.is_checked("Pause at alarms"))
}

test "the speed and Pause at alarms last through another night and Start over, but not a reload" {
  set_time_limit(2m)
  tab = open_tab("/")
  tab.click("15 min/s")
  tab.click("Pause at alarms")
  tab.type("Night", "Night 2")
  expect choices(tab) == ("15 min/s", false)
  start_over(tab)
  expect choices(tab) == ("15 min/s", false)
  tab.reload()
  expect tab.value("Night") == "2" and choices(tab) == ("4 min/s", true)
}
