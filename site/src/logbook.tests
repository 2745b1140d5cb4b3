import test_tabs { css, open_tab }
import ./screen { go_to_minute, text_of, trace_of }

with test_tabs

test "the logbook has only the calls made so far, and each leads to its moment" {
  tab = open_tab("/")
  go_to_minute(tab, 270)
  expect tab.texts(css("#calls span")) == [
    "The desk is yours",
    "The beam is down to 75%",
    "A noisy channel is firing the Photon trigger",
    "The noisy channel is masked",
    "A readout link is down",
  ]
  tab.click("Go to 23:27:00")
  expect text_of(tab, "#clock") == "23:27:00" and tab.count(css("#calls li")) == 2
}

test "her changes are listed in order of time, and taking one back undoes it" {
  tab = open_tab("/")
  go_to_minute(tab, 20)
  tab.click("Jet: keep 1 in 3")
  tab.click("Rewind 10 minutes")
  tab.double_click("Muon: keep 1 in 2")
  expect tab.texts(css("#changes span")) == ["Muon keeps 1 in 2", "Jet keeps 1 in 3"]
  expect tab.texts(css("#changes small")) == ["still ahead"]
  go_to_minute(tab, 40)
  tab.click("Take back the Jet change at 22:20:00")
  expect tab.texts(css("#changes span")) == ["Muon keeps 1 in 2"]
  expect trace_of(tab, "jet", "mine") == trace_of(tab, "jet", "untouched")[..40]
}
