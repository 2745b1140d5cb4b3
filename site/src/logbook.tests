import test_tabs { css, open_tab, wait }
import ./cases { change_at, minute_of }
import ./plan { Change }
import ./screen { go_to_minute, open_with, text_of, trace_of }

with test_tabs

test "playback pauses on the very tick of an alarm at any speed, and Play goes on from it" {
  tab = open_tab("/")
  tab.set_frame_rate(7)
  tab.click(each("1 min/s", "15 min/s"))
  go_to_minute(tab, 115)
  expect text_of(tab, "#notice h2") == "23:27 The beam is down to 75%"
  tab.click("Play")
  wait(5s)
  expect text_of(tab, "#clock") == "23:57:00"
  expect text_of(tab, "#notice .alarm h2") == "23:57 A noisy channel is firing the Photon trigger"
  tab.click("Play")
  wait(1s)
  expect tab.is_visible("Pause") and text_of(tab, "#clock") != "23:57:00"
}

test "with the switch off, playback runs through an alarm" {
  tab = open_tab("/")
  tab.click("Pause at alarms")
  go_to_minute(tab, 115)
  tab.click("Play")
  wait(1s)
  expect tab.is_visible("Pause") and tab.count(css("#notice .alarm")) == 1
}

test "playback stops on the very tick of an all-clear that leaves a trigger on, at any speed" {
  (speed, time) = each(("Real time", 65s), ("1 min/s", 3s), ("4 min/s", 3s), ("15 min/s", 3s))
  tab = open_with(cases.forgetful)
  tab.set_frame_rate(7)
  tab.click(speed)
  go_to_minute(tab, minute_of("01:22"))
  tab.click("Play")
  wait(time)
  expect tab.attribute(css("#clock"), "data-tick") == "121800"
  expect tab.texts(css("#notice h2, #notice p")) == [
    "01:23 The noisy channel is masked",
    "Photon is left on: its prescale is still higher than before the mishap.",
  ]
  tab.click("Play")
  wait(2s)
  expect tab.is_visible("Pause") and text_of(tab, "#clock") > "01:23:00"
}

test "playback runs through an all-clear that leaves nothing on, or any with the switch off" {
  (changes, from, is_switched_off) = each(
    (List<Change>(), "01:22", false),
    (List<Change>(), "03:01", false),
    (List<Change>(), "04:20", false),
    (cases.prompt, "01:22", false),
    (cases.forgetful, "03:01", false),
    (cases.forgetful, "01:22", true),
  )
  tab = open_with(changes)
  tab.set_frame_rate(4)
  if is_switched_off { tab.click("Pause at alarms") }
  go_to_minute(tab, minute_of(from))
  tab.click("Play")
  wait(1s)
  expect tab.is_visible("Pause") and tab.value("Time of night") == "{minute_of(from) + 4}"
}

test "the notice names just the triggers that are still left on" {
  tab = open_with(cases.forgetful + [change_at("00:30", :muon, 2), change_at("00:30", :soft, 10)])
  go_to_minute(tab, minute_of("01:23"))
  expect text_of(tab, "#notice p")
    == "Soft, Photon and Muon are left on: their prescales are still higher than before the mishap."
  tab.click("Soft: keep 1 in 5")
  expect text_of(tab, "#notice p").starts_with("Photon and Muon are left on")
  go_to_minute(tab, minute_of("01:30"))
  tab.click("Photon: keep 1 in 1")
  expect text_of(tab, "#notice p").starts_with("Muon is left on")
  tab.click("Muon: keep 1 in 1")
  expect text_of(tab, "#notice p").starts_with("Any prescale that you raised")
}

test "the logbook has only the calls made so far, and each leads to its moment" {
  tab = open_tab("/")
  go_to_minute(tab, 270)
  expect tab.texts(css("#calls span")) == [
    "The desk is yours",
    "The beam is down to 75%",
    "A noisy channel is firing the Photon trigger",
    "The noisy channel is masked",
    "A readout link is down",
  ]
  tab.click("Go to 23:27:00")
  expect text_of(tab, "#clock") == "23:27:00" and tab.count(css("#calls li")) == 2
}

test "her changes are listed in order of time, and taking one back undoes it" {
  tab = open_tab("/")
  go_to_minute(tab, 20)
  tab.click("Jet: keep 1 in 3")
  tab.click("Rewind 10 minutes")
  tab.double_click("Muon: keep 1 in 2")
  expect tab.texts(css("#changes span")) == ["Muon keeps 1 in 2", "Jet keeps 1 in 3"]
  expect tab.texts(css("#changes small")) == ["still ahead"]
  go_to_minute(tab, 40)
  tab.click("Take back the Jet change at 22:20:00")
  expect tab.texts(css("#changes span")) == ["Muon keeps 1 in 2"]
  expect trace_of(tab, "jet", "mine") == trace_of(tab, "jet", "untouched")[..40]
}
