import test_tabs { css, open_tab, wait }
import ./screen { go_to_minute, text_of, trace_of }

with test_tabs

test "playback pauses on the very tick of an alarm at any speed, and Play goes on from it" {
  tab = open_tab("/")
  tab.set_frame_rate(7)
  tab.click(each("1 min/s", "15 min/s"))
  go_to_minute(tab, 115)
  expect text_of(tab, "#notice h2") == "23:27 The beam is down to 75%"
  tab.click("Play")
  wait(5s)
  expect text_of(tab, "#clock") == "23:57:00"
  expect text_of(tab, "#notice .alarm h2") == "23:57 A noisy channel is firing the Photon trigger"
  tab.click("Play")
  wait(1s)
  expect tab.is_visible("Pause") and text_of(tab, "#clock") != "23:57:00"
}

test "with the switch off, playback runs through an alarm" {
  tab = open_tab("/")
  tab.click("Pause at alarms")
  go_to_minute(tab, 115)
  tab.click("Play")
  wait(1s)
  expect tab.is_visible("Pause") and tab.count(css("#notice .alarm")) == 1
}

test "the logbook has only the calls made so far, and each leads to its moment" {
  tab = open_tab("/")
  go_to_minute(tab, 270)
  expect tab.texts(css("#calls span")) == [
    "The desk is yours",
    "The beam is down to 75%",
    "A noisy channel is firing the Photon trigger",
    "The noisy channel is masked",
    "A readout link is down",
  ]
  tab.click("Go to 23:27:00")
  expect text_of(tab, "#clock") == "23:27:00" and tab.count(css("#calls li")) == 2
}

test "her changes are listed in order of time, and taking one back undoes it" {
  tab = open_tab("/")
  go_to_minute(tab, 20)
  tab.click("Jet: keep 1 in 3")
  tab.click("Rewind 10 minutes")
  tab.double_click("Muon: keep 1 in 2")
  expect tab.texts(css("#changes span")) == ["Muon keeps 1 in 2", "Jet keeps 1 in 3"]
  expect tab.texts(css("#changes small")) == ["still ahead"]
  go_to_minute(tab, 40)
  tab.click("Take back the Jet change at 22:20:00")
  expect tab.texts(css("#changes span")) == ["Muon keeps 1 in 2"]
  expect trace_of(tab, "jet", "mine") == trace_of(tab, "jet", "untouched")[..40]
}
