// The shift that README.md walks through, press for press. If one changes, change the other.
import test_tabs { BrowserTab, becomes_true, css, open_tab, wait }
import ./screen { text_of }

with test_tabs

fn forecasts(tab: BrowserTab) -> Text { tab.texts(css(".forecast b")).join(", ") }

// Presses Play, and returns the banner's heading once playback has stopped by itself.
fn play_on(tab: BrowserTab) -> Text {
  tab.click("Play")
  expect becomes_true(30s, () => text_of(tab, "#play") == "Play")
  text_of(tab, "#notice h2")
}

test "README.md's first shift runs as it's shown" {
  set_time_limit(2m)
  tab = open_tab("/")
  tab.set_frame_rate(4)
  expect text_of(tab, "#load .figure") == "148 of 100/min"
  expect forecasts(tab) == "110.5 min, 10,057, 74.9%" and tab.count(css(".on-course")) == 0

  tab.click("Soft: keep 1 in 5")
  tab.click("Jet: keep 1 in 2")
  expect text_of(tab, "#load .figure") == "92 of 100/min"
  expect forecasts(tab) == "64.5 min, 4,472, 75.7%"

  for _ in 0..6 { tab.press("l") }
  tab.click("Jet: keep 1 in 1")
  expect text_of(tab, "#clock") == "23:00:00" and forecasts(tab) == "77.5 min, 4,370, 81.5%"

  expect play_on(tab) == "23:57 A noisy channel is firing the Photon trigger"
  tab.click("Photon: keep 1 in 10")
  expect forecasts(tab) == "15.1 min, 5,083, 80.8%"

  expect play_on(tab) == "01:23 The noisy channel is masked"
  expect text_of(tab, "#notice p").starts_with("Photon is left on")
  tab.click("Photon: keep 1 in 1")
  tab.click("Soft: keep 1 in 2")
  expect forecasts(tab) == "30.5 min, 8,140, 87.9%"

  expect play_on(tab) == "02:18 A readout link is down"
  tab.click("Soft: keep 1 in 50")
  expect forecasts(tab) == "16.6 min, 4,390, 90.3%"

  expect play_on(tab) == "03:02 The readout is back to 100 events a minute"
  expect text_of(tab, "#notice p").starts_with("Soft is left on")
  tab.click("Soft: keep 1 in 1")
  expect forecasts(tab) == "19.8 min, 10,723, 89.8%" and tab.count(css(".on-course")) == 3

  expect play_on(tab) == "04:00 Beam halo is flooding the Muon trigger"
  expect play_on(tab) == "06:00 You recorded 36 of 40 rare events"
  expect tab.has_text(css("#notice"), "would have recorded 30.")
  expect tab.texts(css("#goals .figure")) == ["19.8 / 24 min", "10,723 / 10,500", "89.8% / 88.0%"]
  expect tab.texts(css(".verdict")) == ["met", "met", "met"]

  tab.click("Read the debrief")
  wait(1s)
  expect tab.texts(css(".extremes li")) == [
    "Gained the most physics: Photon 1 in 1 at 01:23:00",
    "Cost the most physics: Jet 1 in 2 at 22:00:00",
  ]

  tab.click("Jump to 22:38:08")
  expect text_of(tab, "#notice h2") == "22:38:08 A Heavy Thistle was skipped"
  tab.click("Jet: keep 1 in 1")
  expect text_of(tab, "#notice h2") == "22:38:08 A Heavy Thistle was recorded"
}
